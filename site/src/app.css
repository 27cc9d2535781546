.console { max-width: 1560px; margin: 0 auto; padding: 0 20px 32px; background: none }
.alert { margin-bottom: 14px }

main { display: grid; grid-template-columns: minmax(0, 1fr) 390px; gap: 14px; align-items: start }
.column { display: grid; grid-template-columns: minmax(0, 1fr); gap: 14px }

.summary { display: grid; grid-template-columns: minmax(0, 1fr) 450px; gap: 4px 20px; align-items: start }
.evidence { display: grid; grid-template-columns: repeat(auto-fit, minmax(min(410px, 100%), 1fr)); gap: 14px }

@media (max-width: 1240px) {
  .summary { grid-template-columns: minmax(0, 1fr); gap: 6px }
}

/* In one column, the chosen room comes straight after the plan. */
@media (max-width: 1100px) {
  main { grid-template-columns: minmax(0, 1fr) }
  .column { display: contents }
  .evidence { order: 1 }
}

@media (max-width: 760px) {
  .console { padding-inline: 10px }
}

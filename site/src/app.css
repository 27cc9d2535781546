.console { max-width: 1560px; margin: 0 auto; padding: 0 20px 32px; background: none }

main { display: grid; grid-template-columns: minmax(0, 1fr) 390px; gap: 14px; align-items: start }
.column { display: grid; grid-template-columns: minmax(0, 1fr); gap: 14px }

.summary { display: grid; grid-template-columns: minmax(0, 1fr) 470px; gap: 4px 20px; align-items: start }
.evidence { display: grid; grid-template-columns: repeat(auto-fit, minmax(min(470px, 100%), 1fr)); gap: 14px }

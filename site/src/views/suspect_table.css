button { color: var(--air); font-weight: 600; text-decoration: none; white-space: nowrap }
button[aria-current="true"] { color: var(--ink) }
.bar { display: inline-flex; width: 40px; height: 8px; border-radius: 4px; background: var(--line) }
.bar span { border-radius: inherit; background: var(--warm); transition: width 0.5s }
.asked { display: inline-block; width: 2em; text-align: end }
.feels { color: var(--tone) }

.suspects { container-type: inline-size }
.suspects :global(:is(div, table, tr, th, td)) { background: none }
.suspects :global(:is(th, td)) { height: 36px; padding: 2px 5px }

@container (max-width: 430px) {
  .bar { display: none }
  .badge { display: block; width: fit-content }
}

/* A phone has no room for the damper's column. */
@container (max-width: 370px) {
  .suspects :global(tr > :nth-child(3)) { display: none }
}

button { color: var(--air); font-weight: 600; text-decoration: none; white-space: nowrap }
button[aria-current="true"] { color: var(--ink) }
.bar { display: inline-flex; width: 40px; height: 8px; border-radius: 4px; background: var(--line) }
.bar span { border-radius: inherit; background: var(--warm); transition: width 0.5s }
.asked { display: inline-block; width: 2em; text-align: end }
.feels { color: var(--tone) }

.suspects { container-type: inline-size }
.suspects :global(:is(div, table, tr, th, td)) { background: none }
.suspects :global(:is(th, td)) { height: 36px; padding: 2px 5px }

/* Where a row wouldn't fit, the mark goes under the name, and the word under the temperature. */
.suspects :global(td:first-child), .feels { white-space: normal }

@container (max-width: 430px) {
  .bar { display: none }
  .badge { display: block; width: fit-content }
}

/* A phone has no room for the damper's column. */
@container (max-width: 370px) {
  .suspects :global(tr > :nth-child(3)) { display: none }
}

/* Below 360 pixels, the four that are left need smaller letters too. */
@container (max-width: 305px) {
  .suspects :global(:is(th, td)) { padding-inline: 2px; font-size: 0.8rem }
  .suspects :global(th) { font-size: 0.72rem }
}

.tally { color: var(--faint) }
.tokens { display: flex; flex-wrap: wrap; align-items: center; gap: 5px }
.token { width: 24px; height: 22px; background: var(--line); clip-path: polygon(50% 0, 100% 100%, 0 100%) }
.ignored { background: var(--faint) }
.heard { background: var(--warm) }
.threshold { height: 32px; margin: 0 3px; border-left: 2px dashed var(--faint) }
.outcome { color: var(--air); font-weight: 600 }
.outcome.raising { color: var(--warm) }

/* On a phone a slider goes under its name, so that a finger can pick out one step. */
label { display: flex; flex-wrap: wrap; align-items: center; gap: 0 16px; white-space: nowrap }
label :global(input) { flex: 1 1 170px }
label :global(input[aria-disabled="true"]) { opacity: 0.5; cursor: not-allowed }

/* The names are of one width, so the sliders line up, and neither shifts as the value grows. */
.name { display: flex; flex: 0 0 11.5em; justify-content: space-between }
.lowest { color: var(--air) }

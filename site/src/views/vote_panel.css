.tally { color: var(--faint) }
.tokens { display: flex; flex-wrap: wrap; align-items: center; gap: 5px }
.token { width: 24px; height: 22px; background: var(--line); clip-path: polygon(50% 0, 100% 100%, 0 100%) }
.ignored { background: var(--faint) }
.heard { background: var(--warm) }
.threshold { height: 32px; margin: 0 3px; border-left: 2px dashed var(--faint) }
.outcome { color: var(--air); font-weight: 600 }
.outcome.raising { color: var(--warm) }
label { display: flex; align-items: center; gap: 16px; white-space: nowrap }
input { flex: 1 }

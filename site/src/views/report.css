h2 { color: var(--hot); font-size: 1.5rem; outline: none }
h2.passed { color: var(--good) }
section { padding: 8px 10px; border-radius: 8px; background: var(--inset) }
h3 { color: var(--faint); font-size: 0.8rem }
ul { margin: 0; padding: 0; list-style: none; overflow-wrap: anywhere }
li { margin: 4px 0 0 }

.miss { color: var(--warm) }
h2 { font-size: 1.5rem }
h2.solved { color: var(--good) }
dl { display: grid; grid-template-columns: 1fr 1fr; gap: 8px; margin: 0 }
dl div { padding: 8px 10px; border-radius: 8px; background: var(--inset) }
dt { color: var(--faint); font-size: 0.8rem }
dd { margin: 0; font-size: 1.2rem; font-weight: 600 }

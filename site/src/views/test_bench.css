.choices { grid-template-columns: 1fr 1fr }
button { flex-flow: row wrap; justify-content: space-between; gap: 0 6px; padding: 8px 10px }
button.under-way { border-color: var(--test); color: var(--test); opacity: 1 }
.price { color: var(--faint); font-weight: 400 }
.finding { min-height: 3em; color: var(--faint) }
.finding strong { color: var(--ink) }
.found-restricted strong { color: var(--warm) }
.found-stuck strong, .found-crushed strong { color: var(--hot) }
.found-sound strong { color: var(--good) }

.damper-tests { display: grid; grid-template-columns: 1fr 1fr; gap: 8px; container-type: inline-size }
button { justify-content: space-between; gap: 4px; padding-inline: 8px; font-size: 0.8rem }
button.under-way { border-color: var(--test); color: var(--test); opacity: 1 }
.price { color: var(--faint); font-weight: 400 }
.finding { min-height: 3em; color: var(--faint) }
.finding strong { color: var(--ink) }
.found-restricted strong { color: var(--warm) }
.found-stuck strong, .found-crushed strong { color: var(--hot) }
.found-sound strong { color: var(--good) }

/* Below 360 pixels a price goes under its title. The height is fixed, since a test hides prices. */
@container (max-width: 305px) {
  button { flex-direction: column; justify-content: center; gap: 0; height: 2.75rem }
}

/* A long headline shrinks to stay on one line, so that the plan doesn't jump as it changes. */
.headline { container-type: inline-size }
.headline h2 { color: var(--tone); font-size: min(6.6cqi, 1.6rem); line-height: 2rem }
.headline h2.long { font-size: min(4.5cqi, 1.6rem) }
.headline p { min-height: 3em; color: var(--faint) }
.alarming { --tone: var(--hot) }
.easing { --tone: var(--air) }
.worrying { --tone: var(--warm) }
.calm { --tone: var(--good) }

.figures { display: grid; grid-template-columns: 1fr 1.05fr 1.25fr; gap: 12px; margin: 0 }
.figures div { padding-left: 12px; border-left: 1px solid var(--line) }
dt, dd { margin: 0; color: var(--faint); font-size: 0.8rem }
dt + dd { color: var(--ink); font-size: clamp(1.1rem, 4vw, 1.4rem); font-weight: 600 }

@media (max-width: 480px) {
  .figures { gap: 6px }
  .figures div { padding-left: 6px }
  dd + dd { font-size: 0.7rem }
}

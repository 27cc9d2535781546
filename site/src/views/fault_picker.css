.severity { display: grid; grid-template-columns: 1fr auto; align-items: center; gap: 16px }
label { gap: 0 }
button[aria-pressed="true"] { border-color: var(--hot); background: #3a2029; color: var(--hot) }

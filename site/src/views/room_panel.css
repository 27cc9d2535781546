h2 { font-size: 1.3rem; scroll-margin: 24px }
.comfort { color: var(--tone); font-weight: 600 }
dl { display: grid; grid-template-columns: repeat(3, 1fr); gap: 8px; margin: 0 }
dl div { padding: 8px 10px; border-radius: 8px; background: var(--inset); line-height: 1.3 }
dt, dd { margin: 0 }
.value { font-size: 1.2rem; font-weight: 600 }

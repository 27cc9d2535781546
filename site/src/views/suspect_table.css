button { color: var(--air); font-weight: 600; text-decoration: none }
button[aria-current="true"] { color: var(--ink) }
.bar { display: inline-flex; width: 40px; height: 8px; border-radius: 4px; background: var(--line) }
.bar span { border-radius: inherit; background: var(--warm); transition: width 0.5s }
.asked { display: inline-block; width: 2em; text-align: end }
.feels { color: var(--tone) }

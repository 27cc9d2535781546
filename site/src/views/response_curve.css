svg { max-width: 440px }
.measured { stroke: var(--test) }
circle { fill: var(--test) }
text.reference-name { fill: var(--good) }

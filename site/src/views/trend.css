.frame { padding: 6px 12px 0 68px }
svg { overflow: visible }
polyline { vector-effect: non-scaling-stroke }
.pressure { stroke: var(--air) }
.waste { fill: var(--hot); opacity: 0.2 }
.spell { stroke: var(--warm) }
text.chosen { fill: var(--ink); font-weight: 700 }

.key { display: flex; gap: 14px }
.key span::before { content: ""; display: inline-block; width: 14px; margin: 0 5px 3px 0; border-top: 2px solid }
.actual::before { color: var(--air) }
.twin::before { color: var(--good) }

.ductwork { pointer-events: none; fill: none; stroke-linejoin: round }
.wall { stroke: #31455f; stroke-linecap: round }
.air { stroke: #17739f; stroke-linecap: round }
.motion { stroke: var(--air); stroke-dasharray: 3 13; animation: blow 0.6s linear infinite }
.diffuser { fill: #6d86a6 }
.housing { fill: var(--inset); stroke: #6d86a6; stroke-width: 2 }
.blade { stroke: var(--ink); stroke-width: 3; stroke-linecap: round; transition: transform 0.5s }

.plume { stroke: var(--air); stroke-width: 2; stroke-linecap: round }
.plume path { animation: puff 1.5s ease-in-out -1s infinite }
.plume path:nth-child(2) { animation-delay: -0.75s }
.plume path:nth-child(3) { animation-delay: -0.5s }

.fan { color: var(--air) }
.fan.racing { color: var(--hot) }
.fan text { fill: var(--faint); font-size: 15px; text-anchor: middle }
.fan .reading { fill: currentColor; font-size: 24px; font-weight: 700 }
.wheel { fill: currentColor; animation: spin 2.4s linear infinite; transition: fill 1s }
.racing .wheel { animation-duration: 0.9s }

@keyframes blow { to { stroke-dashoffset: -16 } }
@keyframes spin { to { rotate: 360deg } }
@keyframes puff { 50% { opacity: 0.3 } }

:global(.paused) :is(.motion, .wheel, .plume path) { animation-play-state: paused }

@media (prefers-reduced-motion: reduce) {
  .motion, .wheel, .plume path { animation: none }
}

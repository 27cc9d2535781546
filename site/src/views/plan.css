svg { display: block; width: 100% }
.corridor { fill: var(--inset) }

.room { cursor: pointer; outline: none }
.room rect { fill: #17263b; stroke: #2c3f5a; stroke-width: 1.5; transition: fill 1s }
.room.comfort-cold rect { fill: #232f6b }
.room.comfort-warm rect { fill: #42351f }
.room.comfort-hot rect { fill: #52232a }
.room:hover rect { stroke: var(--faint) }
.room[aria-pressed="true"] rect { stroke: var(--ink); stroke-width: 2.5 }
.room:focus-visible rect { stroke: var(--air); stroke-width: 4 }

text { fill: #b4c2d6; font-size: 13.5px }
.name { fill: var(--ink); font-size: 15px; font-weight: 600 }
.temperature { fill: var(--tone); font-size: 25px }
.temperature tspan { font-size: 15px; font-weight: 700 }
.request { fill: var(--warm) }

.key { display: flex; flex-wrap: wrap; gap: 2px 24px; margin: 0; padding: 0 120px 0 0; list-style: none }
.key li { margin: 0 }
.request-key { color: var(--warm) }

/* The zoom buttons go beside the key, where they don't cover a room. */
.plan :global(:has(> button[aria-label="Zoom in"])) { inset: auto 0 -40px auto }

.excluded rect { stroke-dasharray: 7 5 }
.excluded .request { fill: none; stroke: var(--faint) }
.no-vote { fill: var(--ink); font-size: 12px; font-weight: 600 }
.fault { color: var(--hot) }

/* On a phone a room shows less, in larger letters. Its panel has the rest. */
@media (max-width: 560px) {
  section.plan { padding: 8px }
  .name { font-size: 24px; translate: -4px 4px }
  .temperature { font-size: 34px; translate: -4px 14px }
  .temperature:has(tspan) { font-size: 27px }
  .temperature tspan { font-size: 22px }
  .request { translate: 2px 68px }
  .south .request { translate: 2px -22px }
  .supply, .supply-key { display: none }
  .command { font-size: 20px }
}

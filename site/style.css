@import "stet/look";

@palette { color: #38bdf8; gray: cool }

:root {
  --font-size: 14px;
  --radius: 8px;
  --ground: #0a111c;
  --panel: #111b2b;
  --inset: #0c1522;
  --line: #25344b;
  --ink: #e8eff8;
  --faint: #9aabc2;
  --air: #5fd0ff;
  --good: #5ee0a8;
  --warm: #ffc15e;
  --hot: #ff8672;
  --cold: #a3b4ff;
  --test: #d5a8ff;
}

html, body { background: var(--ground); color: var(--ink); font-variant-numeric: tabular-nums }
dialog { background: var(--panel) }
h2 { font-size: 1.05rem; margin: 0 }
h3 { font-size: 0.9rem; margin: 0 }
p { margin: 0 }

/* The look's buttons are gray, which is muddy on these blues. */
:where(button:not(.primary, .link, .ghost), .segmented) { background: #1d2c43 }
:where(button:not(.primary, .link, :disabled, [aria-disabled="true"]):hover) { background: #293d5b }
.segmented [aria-pressed="true"] { background: #38527a }

.panel {
  display: flex;
  flex-direction: column;
  gap: 12px;
  min-width: 0;
  padding: 16px;
  border: 1px solid var(--line);
  border-radius: 12px;
  background: var(--panel);
}

.panel > header {
  display: flex;
  flex-wrap: wrap;
  align-items: baseline;
  justify-content: space-between;
  gap: 4px 16px;
}

.hint { color: var(--faint); font-size: 0.8rem }

.comfort-cold { --tone: var(--cold) }
.comfort-comfortable { --tone: var(--ink) }
.comfort-warm { --tone: var(--warm) }
.comfort-hot { --tone: var(--hot) }

.part { display: grid; gap: 10px; padding-top: 12px; border-top: 1px solid var(--line) }

.choices { display: grid; grid-template-columns: repeat(3, 1fr); gap: 8px }

.choices :where(button) {
  flex-direction: column;
  gap: 4px;
  height: auto;
  padding: 8px 4px;
  border: 1px solid var(--line);
  font-size: 0.8rem;
  white-space: normal;
}

.chart { display: block; width: 100%; fill: none; stroke-width: 2; stroke-linejoin: round }
.chart :where(text) { fill: var(--faint); font-size: 11.5px }
.chart .grid-line { stroke: var(--line); stroke-width: 1 }
.chart .reference { stroke: var(--good); stroke-width: 1.25 }

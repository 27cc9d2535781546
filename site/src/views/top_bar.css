header { display: flex; flex-wrap: wrap; align-items: center; gap: 10px 28px; padding: 14px 0 }
h1 { display: flex; align-items: center; gap: 10px; margin: 0 auto 0 0; font-size: 1.3rem }
h1 :global(svg) { color: var(--air) }
.row { --gap: 8px }
.clock { font-size: 1.25rem; font-weight: 600; white-space: nowrap }
.clock small { display: inline; color: var(--faint); font-size: 0.8rem; font-weight: 400 }

/* These two change their words. Their widths are fixed, so that no button moves when they do. */
.clock { width: 9ch }
.pause { width: 6.4em; padding-inline: 0 }

@media (max-width: 480px) {
  .row { flex: 1 1 100%; justify-content: space-between; --gap: 4px }
  .pause { width: 4.6em }
  .clock { width: 4.6ch; line-height: 1.1 }
  .clock small { display: block }
  .clock ~ button :global(svg) { display: none }
  .starts button:not(.icon) { flex: auto; padding-inline: 4px }
  .starts button:not(.icon) :global(svg) { display: none }
}

/* Time runs down the page on a narrow screen, and across it on a wide one. */
.timeline {
  display: grid;
  grid-template: auto repeat(var(--moments), auto) / 1fr 1fr;
  grid-auto-flow: column;
  gap: 3px 0.75rem;
  --portrait-size: 1.75rem;
}

h3 { margin: 0; color: var(--faded-ink); font-size: 0.95rem; font-variant: small-caps }

ol {
  display: grid;
  grid-row: 2 / -1;
  grid-template-rows: subgrid;
  margin: 0;
  padding: 0;
  list-style: none;
}

.deaths li, .monarch { display: flex; align-items: center; gap: 0.35rem; padding: 0.15rem 0.35rem }

li {
  position: relative;
  display: grid;
  grid-row: span var(--span, 1);
  margin: 0;
  padding: 0;
  border: 1px solid transparent;
  border-radius: 6px;
  font-size: 0.95rem;
  line-height: 1.1;
}

small { color: var(--faded-ink); font-size: 0.78rem }
.monarchs li { border-color: color-mix(in srgb, var(--gold) 70%, var(--rule)); background: var(--gold-wash) }
.monarchs .disagrees { border-color: var(--bad); background: var(--bad-wash) }
.monarch :global(.seal) { flex: none; margin-left: auto }
.monarchs .hinted { outline: 3px solid var(--gold) }
.timeline .now { border-color: var(--rubric); box-shadow: 0 0 0 1px var(--rubric) }
.deaths b { font-weight: normal }
.deaths small { display: block; font-style: italic }

@media (min-width: 1100px) {
  .panel { padding-block: 0.4rem }

  .timeline {
    grid-template: auto auto / auto repeat(var(--moments), minmax(min-content, 1fr));
    grid-auto-flow: row;
    gap: 4px;
  }

  h3 { align-self: center; padding-right: 0.5rem }
  ol { grid-area: auto / 2 / auto / -1; grid-template: auto / subgrid }
  li { grid-area: auto / span var(--span, 1) }
  .deaths li, .monarch { flex-wrap: wrap; align-content: center; row-gap: 0 }
  small { display: block }
  .monarch { padding-block: 0.25rem; --portrait-size: 2.25rem }
  .monarch :global(.seal) { position: absolute; top: -0.55rem; right: 0 }
}

@media (1100px <= width < 1400px) {
  .long li { font-size: 0.88rem; --portrait-size: 1.5rem }
  .long .monarch { padding-inline: 0.25rem; --portrait-size: 1.6rem }
}

@media (1100px <= width < 1250px) {
  .long :global(.portrait) { display: none }
}

@media (forced-colors: active) {
  .deaths li { border-color: Canvas }
  .now::before { content: ""; position: absolute; inset: -1px; border: 4px solid Highlight; border-radius: inherit; pointer-events: none }
}

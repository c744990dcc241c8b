.help { width: min(58rem, 100vw - 1rem); max-width: none; background: var(--vellum); color: var(--ink) }
.halves { display: grid; grid-template-columns: repeat(auto-fit, minmax(min(20rem, 100%), 1fr)); gap: 0 1.5rem; align-items: start }

h2, h3 { color: var(--rubric); font-variant: small-caps }
.help h2 { font-size: 1.5rem }
h2:focus { outline: none }
h3 { margin: 0.6rem 0 0.1rem; font-size: 1.1rem }
p, ul { margin: 0 0 0.4rem; line-height: 1.35 }
ul { padding-left: 1.1rem; list-style: disc }
li { margin: 0.15rem 0 }
.legend { padding: 0; list-style: none }
.legend li { display: flex; align-items: center; gap: 0.4rem }

/* The help is taller than a laptop's screen, so its button stays put while the rest scrolls. */
.help footer {
  position: sticky;
  bottom: 0;
  padding-top: 0.6rem;
  border-top: 1px solid var(--rule);
  background: var(--vellum);
  box-shadow: 0 2rem 0 var(--vellum);
}

figure { margin: 0 }
svg { display: block; width: 100%; border-radius: 10px; background: var(--night) }
figcaption { margin-top: 0.3rem; color: var(--faded-ink); font-style: italic; text-align: center }

.help :global(.shortcuts) { margin-top: 0.6rem }
@media (hover: none) and (pointer: coarse) {
  .help :global(.shortcuts) { display: none }
}

@media (forced-colors: active) {
  svg { background: Canvas }
  .help footer { forced-color-adjust: none; border-color: CanvasText; --vellum: Canvas }
  footer button { forced-color-adjust: auto }
}

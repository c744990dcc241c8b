.masthead {
  display: flex;
  flex-wrap: wrap;
  align-items: center;
  justify-content: center;
  gap: 0.1rem 1.25rem;
  padding: 0.3rem max(clamp(0.4rem, 1.5vw, 1.25rem), 50vw - 47.5rem);
  border-bottom: 3px double #d9b45a;
  background: linear-gradient(#741a29, #5a1220);
  color: #fbf0d5;
}

h1 {
  display: flex;
  align-items: center;
  gap: 0.5rem;
  margin: 0;
  font-size: 1.45rem;
  font-variant: small-caps;
  letter-spacing: 0.03em;
}

h1 svg { width: 2.1rem }

/* The usual ring is the same red as this bar. */
.masthead :global(:focus-visible) { outline: 2px solid var(--gold); outline-offset: 2px }

.masthead :global([role=tablist]) { gap: 0.15rem; margin: -4px; padding: 4px; border: 0; background: none; box-shadow: none }

.masthead :global([role=tab]) {
  height: auto;
  margin: 0;
  padding: 0.2rem 0.75rem;
  border: 0;
  border-radius: 6px;
  box-shadow: none;
  color: inherit;
}

.masthead :global([role=tab]:hover), .masthead button:hover { background: #ffffff1f }
.masthead :global([role=tab][aria-selected=true]) { background: #f3dfa6; color: #4a0f1a }
.level { font-weight: bold; line-height: 1.1; text-align: center }
.level small { display: block; color: inherit; font-size: 0.75rem; font-weight: normal }

nav { display: flex; align-items: center }
.masthead button { color: inherit }
.dynasty { display: flex; align-items: center; justify-content: center; gap: 0.3rem; min-width: 6rem }
.won { display: flex; color: var(--gold) }

@media (min-width: 1000px) {
  h1 { margin-right: auto }
}

@media (forced-colors: active) {
  .masthead :global([role=tab][aria-selected=true]) { background: Highlight; color: HighlightText; outline-color: CanvasText }
}

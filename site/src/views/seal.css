.seal {
  display: grid;
  place-items: center;
  width: 1.3rem;
  height: 1.3rem;
  border: 1px dashed var(--faded-ink);
  border-radius: 50%;
  background: var(--vellum);
  color: var(--vellum);
  font-size: 0.8rem;
}

.seal :global(svg) { stroke-width: 3.5 }
.seal[data-standing=agrees] { border: 0; background: var(--good) }
.seal[data-standing=disagrees] { border: 0; background: var(--bad) }

/* The help calls these marks red and green, so they keep their colors. */
@media (forced-colors: active) {
  .seal:not([data-standing=untested]) { forced-color-adjust: none }
}

.hall {
  border: 1px solid #0c1430;
  outline: 1px solid #d9b45a88;
  outline-offset: -6px;
  color: var(--ink);
  background:
    radial-gradient(ellipse at 50% 30%, #ffffff14, transparent 70%),
    repeating-linear-gradient(60deg, #ffffff08 0 1px, transparent 1px 26px),
    repeating-linear-gradient(-60deg, #ffffff08 0 1px, transparent 1px 26px),
    var(--night);
}

.hall h2 { color: var(--gold); font-size: 1.35rem; text-align: center }
p { margin: 0; color: #b9c3dd; font-size: 0.85rem; font-style: italic; line-height: 1.1; text-align: center }

/* On a laptop the herald has to stay on screen, so the tree gives way to a long message. */
@media (min-width: 1100px) {
  .hall { display: flex; flex-direction: column; max-height: max(31rem, 100dvh - 15.75rem); padding-block: 0.6rem 0.75rem }
  .hall > :global(*) { flex: none }
  .hall > :global(.tapestry) { flex: 0 1 auto; min-height: 0 }
}

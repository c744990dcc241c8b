.gossip { display: grid; gap: 0.4rem; margin: 0 0.3rem 0 0; padding: 0; list-style: none }

li {
  position: relative;
  margin: 0;
  padding: 0.35rem 0.9rem 0.4rem 0.6rem;
  border: 1px solid var(--rule);
  border-radius: 12px 12px 12px 2px;
  line-height: 1.25;
}

p { margin: 0; text-wrap: wrap }
small { display: block; color: var(--faded-ink); font-size: 0.8rem; font-style: italic }
cite { margin-right: 0.2em; font-style: normal; font-variant: small-caps; font-weight: bold }

li > :global(.seal) { position: absolute; top: calc(50% - 0.65rem); right: -0.65rem }

/* A red mark's button is larger than its seal, for a finger's sake. */
li :global(.objected) { position: absolute; top: calc(50% - 1rem); right: -1rem; padding: 0.35rem; border: 0; border-radius: 50% }

.disagrees { border-color: var(--bad); background: var(--bad-wash) }
.hinted { border-color: var(--gold); background: var(--gold-wash); box-shadow: 0 0 0 2px var(--gold) }

.odds { margin-top: 0.6rem; color: var(--faded-ink); font-size: 0.88rem; font-style: italic; line-height: 1.25 }

@media (forced-colors: active) {
  .hinted { outline: 3px solid }
}

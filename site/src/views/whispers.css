.gossip { display: grid; gap: 0.4rem; margin: 0; padding: 0; list-style: none }

li {
  margin: 0;
  padding: 0.35rem 0.6rem 0.4rem;
  border: 1px solid var(--rule);
  border-radius: 12px 12px 12px 2px;
  line-height: 1.25;
}

p { margin: 0; font-size: 1.02rem }
small { display: block; color: var(--faded-ink); font-size: 0.8rem; font-style: italic }
cite { margin-right: 0.2em; font-style: normal; font-variant: small-caps; font-weight: bold }

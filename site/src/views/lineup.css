.lineup { margin-top: 0.75rem }
.lineup h2 { margin-bottom: 0.4rem }

.places { display: flex; align-items: start; gap: 4px }
.places :global(.sortable) { flex: 1; gap: 4px; min-width: 0; min-height: 0; margin: 0; padding: 0 }

.places :global(.sortable-row) {
  gap: 0;
  min-height: 0;
  padding: 0;
  border: 0;
  border-radius: 6px;
  background: var(--parchment);
  box-shadow: inset 0 0 0 1px var(--rule);
}

.places :global(.sortable-row > .sortable-handle) { width: 24px; min-width: 0; height: 32px; min-height: 0; padding: 7px 6px }
.places :global(.sortable-row:has(.fixed) > .sortable-handle) { display: none }
.places :global(.sortable-row:has(.waiting, .divider)) { background: none; box-shadow: none }
.places :global(.sortable-row:has(.waiting)) { outline: 1px dashed var(--faded-ink); outline-offset: -1px }
.places :global(.sortable-row:has(.disagrees)) { background: var(--bad-wash); box-shadow: inset 0 0 0 1px var(--bad) }
.places :global(.sortable-row:has(.hinted)) { outline: 3px solid var(--gold) }

.fixed { cursor: default }

.tag, .divider {
  display: flex;
  align-items: center;
  gap: 0.25rem;
  height: 32px;
  font-size: 0.92rem;
  line-height: 1;
  --portrait-size: 1.5rem;
}

.tag { position: relative; padding-right: 0.4rem; border-radius: 6px }
.fixed .tag { padding-left: 0.25rem }
.tag :global(.seal) { position: absolute; top: -0.5rem; right: -0.25rem; width: 1.1rem; height: 1.1rem; font-size: 0.7rem }
.crowned { background: var(--gold-wash); box-shadow: inset 0 0 0 1px color-mix(in srgb, var(--gold) 70%, var(--rule)); font-weight: bold }
.divider { margin-left: 0.4rem; padding: 0 0.2rem 0 0.5rem; border-left: 3px double var(--faded-ink); color: var(--faded-ink); font-variant: small-caps }

@media (min-width: 1100px) {
  .lineup { display: flex; align-items: center; gap: 0.5rem; margin-top: 0.4rem; padding-block: 0.3rem }
  .lineup h2 { flex: 0 0 5.6rem; margin: 0; font-size: 1rem; line-height: 1 }
  .places { flex: 1 }
}

.panel-head { margin: 0.75rem 0 0 }
.brood { display: flex; align-items: center; gap: 0.4rem; margin-top: 0.3rem }
h3 { flex: 0 0 3.9rem; margin: 0; line-height: 1.05; color: var(--faded-ink); font-size: 0.85rem; font-weight: normal }
.sibling { display: flex; align-items: center; gap: 0.25rem; font-size: 0.92rem; --portrait-size: 1.5rem }

.brood :global(.sortable) { flex: 1; gap: 0.25rem; min-height: 0 }

.brood :global(.sortable-row) {
  gap: 0;
  min-height: 0;
  padding: 0.15rem 0.45rem 0.15rem 0;
  border-color: var(--rule);
  background: var(--parchment);
}

.brood :global(.sortable-row > *) { margin: 0; padding: 0 }
.brood :global(.sortable-row > .sortable-handle) { width: 24px; min-width: 0; height: 28px; min-height: 0; padding: 5px 6px }

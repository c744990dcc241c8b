.panel-head { margin: 0.75rem 0 0 }
.brood { margin-top: 0.3rem }
h3 { margin: 0 0 0.1rem; color: var(--faded-ink); font-size: 0.85rem; font-weight: normal }
.sibling { display: flex; align-items: center; gap: 0.25rem; font-size: 0.92rem; --portrait-size: 1.5rem }

.brood :global(.sortable) { gap: 0.25rem }

.brood :global(.sortable-row) {
  gap: 0;
  min-height: 0;
  padding: 0.15rem 0.45rem 0.15rem 0;
  border-color: var(--rule);
  background: var(--parchment);
}

.brood :global(.sortable-handle) { width: 1.5rem; min-width: 0; height: 1.75rem; min-height: 0; padding: 0 }

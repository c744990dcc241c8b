.board {
  display: grid;
  grid-template-columns: minmax(0, 1fr);
  align-items: start;
  gap: 0.75rem;
  max-width: 1560px;
  margin: 0 auto;
  padding: 0.75rem clamp(0.4rem, 1.5vw, 1.25rem) 1.25rem;
}

.across { grid-column: 1 / -1 }

@media (min-width: 720px) {
  .board { grid-template-columns: minmax(0, 2fr) minmax(0, 3fr) }
}

@media (min-width: 1100px) {
  .board { grid-template-columns: minmax(0, 23fr) minmax(0, 35fr) minmax(0, 42fr) }
}

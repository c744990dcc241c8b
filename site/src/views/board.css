/* There's one column on a phone and two on a tablet. A wide screen has three, under the chronicle. */
.board {
  display: grid;
  grid-template-columns: minmax(0, 1fr);
  align-items: start;
  gap: 0.75rem;
  max-width: 97.5rem;
  margin: 0 auto;
  padding: 0.75rem clamp(0.3rem, 1.5vw, 1.25rem) 1rem;
}

@media (min-width: 760px) {
  .board { grid-template-columns: repeat(2, minmax(0, 1fr)) }
}

@media (min-width: 1100px) {
  .board { grid-template-columns: minmax(0, 23fr) minmax(0, 35fr) minmax(0, 42fr); row-gap: 0.4rem; padding-top: 0.4rem }
  .across { grid-column: 1 / -1 }
}

.player {
  display: grid;
  grid-template-columns: 9.2rem minmax(0, 1fr) 9.6rem;
  align-items: center;
  gap: 0.25rem 0.9rem;
  margin-bottom: 0.6rem;
}

button { background: var(--running); color: white; }
b { text-align: end; white-space: nowrap; font-variant-numeric: tabular-nums; }

@media (max-width: 40rem) {
  input { grid-area: 2 / 1 / 3 / 4; }
  b { grid-column: 3; }
}

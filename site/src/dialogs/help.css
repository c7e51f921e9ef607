.verdicts { padding: 0; }

.verdicts li {
  display: grid;
  grid-template-columns: 5rem 1fr;
  place-items: baseline start;
  margin-block: 0.35rem;
}

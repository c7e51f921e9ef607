.verdict {
  padding: 0.1rem 0.5rem;
  border-radius: 1rem;
  background: var(--verdict);
  color: white;
  font-size: 0.78rem;
  font-weight: 600;
}

.verdict[data-verdict="watered"] {
  background: rgb(127 176 30 / 0.2);
  color: var(--primary-text);
}

.tally { gap: 0.1rem; }
.tally p { margin: 0; }

.tally p::before {
  content: "";
  display: inline-block;
  width: 0.6rem;
  height: 0.6rem;
  margin-inline-end: 0.45rem;
  border-radius: 50%;
  background: var(--verdict);
}

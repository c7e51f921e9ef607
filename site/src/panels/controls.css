.slider { display: flex; align-items: center; gap: 0.5rem; }
.slider span { flex: 0 0 5.3rem; }
.slider input { flex: 1; min-width: 0; }

.slider b {
  flex: 0 0 3.9rem;
  text-align: end;
  white-space: nowrap;
  font-variant-numeric: tabular-nums;
}

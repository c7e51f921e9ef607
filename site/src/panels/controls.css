.slider {
  display: grid;
  grid-template-columns: 5.2rem minmax(0, 1fr) 4.6rem;
  align-items: center;
}

.slider b {
  text-align: end;
  white-space: nowrap;
  font-variant-numeric: tabular-nums;
}

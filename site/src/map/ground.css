.contour {
  stroke: rgb(122 70 30 / 0.3);
  stroke-width: 0.8px;
  vector-effect: non-scaling-stroke;
}

.rulers :is(rect, path) {
  fill: none;
  stroke: var(--muted-foreground);
  vector-effect: non-scaling-stroke;
}

.rulers text {
  fill: var(--muted-foreground);
  font-size: 11px;
}

@media screen and (max-width: 40rem) {
  .rulers text { font-size: 18px; }
}

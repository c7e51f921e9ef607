/* The zoom buttons sit at its right. Its height is fixed, or the map would move under the pointer. */
.caption { flex: none; height: 2.7rem; padding: 0.1rem 7.5rem 0 0.75rem; }
.caption p { margin: 0; max-width: none; overflow: hidden; text-overflow: ellipsis; white-space: nowrap; }
.hint { font-weight: 600; }
.reading { font-size: 0.85rem; font-variant-numeric: tabular-nums; }

@media (max-width: 40rem) {
  .caption .hint { font-size: 0.85rem; font-weight: 400; white-space: normal; }
  .reading { display: none; }
}

.drop-path {
  fill: none;
  stroke: #123f6b;
  stroke-width: 2.5px;
  stroke-linecap: round;
  stroke-dasharray: 0 6;
  vector-effect: non-scaling-stroke;
  pointer-events: none;
}

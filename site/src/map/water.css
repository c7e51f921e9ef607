.catchment {
  fill: var(--verdict);
  fill-opacity: 0.17;
  stroke: rgb(255 255 255 / 0.7);
  stroke-width: 1px;
  vector-effect: non-scaling-stroke;
}

/* A yellower green than the tree's, which would turn muddy over the earth. */
.catchment[data-verdict="watered"] { fill: #7fb01e; }

.catchment.chosen { fill-opacity: 0.42; stroke: white; stroke-width: 2px; }
.lost { fill: url(#hatching); opacity: 0.55; }

.stream {
  fill: none;
  stroke: var(--running);
  stroke-linecap: round;
  stroke-linejoin: round;
}

.pond {
  fill: var(--standing);
  stroke: var(--standing);
  stroke-opacity: 0.55;
  stroke-width: 0.24px;
}

.streak {
  fill: none;
  stroke: var(--running);
  stroke-opacity: 0.55;
  stroke-width: 0.08px;
  stroke-linecap: round;
  stroke-dasharray: 2.5 12;
  animation: run 1s linear infinite;
}

@keyframes run {
  from { stroke-dashoffset: 2.5; }
  to { stroke-dashoffset: -10; }
}

@media (prefers-reduced-motion: reduce) {
  .streak { animation: none; }
}

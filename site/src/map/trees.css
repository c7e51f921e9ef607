.shadow { fill: rgb(70 35 10 / 0.25); }
.bank { fill: #8f4f28; }
.inner-face { fill: #bd7a45; }
.stones { fill: #d8d4cb; stroke: #57524a; stroke-width: 0.03px; }

.shade { fill: rgb(10 30 40 / 0.25); }
.heart { fill: var(--verdict); }
.leaf { fill: #8f7f48; }
.leaf.silver { fill: #e2d5a4; }
[data-verdict="watered"] .leaf { fill: #5d8030; }
[data-verdict="watered"] .leaf.silver { fill: #bfd09a; }

text {
  text-anchor: middle;
  font-size: 11.5px;
  font-weight: 700;
}

.tree-number { fill: white; }

.tree-label text {
  fill: color-mix(in srgb, var(--verdict) 75%, black);
  stroke: rgb(255 248 235 / 0.9);
  stroke-width: 3.5px;
  stroke-linejoin: round;
  paint-order: stroke;
  pointer-events: none;
}

.tree,
.knob {
  cursor: grab;
  outline: none;
}

.tree:hover .bank { fill: #6f3a1a; }
.tree:focus-visible .heart { stroke: white; stroke-width: 2px; }
.floor { fill: transparent; }
.sapling { opacity: 0.55; pointer-events: none; }

.chosen,
.string {
  fill: none;
  stroke: #2b2118;
  stroke-width: 1.6px;
  vector-effect: non-scaling-stroke;
  pointer-events: none;
}

.string { stroke-width: 1px; stroke-dasharray: 3 3; }
.knob { fill: white; stroke: #2b2118; stroke-width: 1.5px; stroke-linecap: round; }
.knob .grip { fill: transparent; stroke: none; }
.knob path { fill: none; }

@media (max-width: 40rem) {
  .tree-label text { scale: 1.6; }
  .knob > * { scale: 1.7; }
}

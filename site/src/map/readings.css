.peg { cursor: grab; fill: #2b2118; }
.peg circle { stroke: white; stroke-width: 1.5px; }
.peg .grip { fill: transparent; stroke: none; }
.peg rect { fill: white; stroke: #2b2118; }
.peg text { font-size: 12px; font-weight: 700; text-anchor: middle; }
.set-aside text { font-weight: 400; text-decoration: line-through; }
.chosen rect { fill: #2b2118; }
.chosen text { fill: white; }
.new-peg { fill: none; stroke: #2b2118; stroke-width: 1.5px; }

@media (max-width: 40rem) {
  .peg > * { scale: 1.7; }
}

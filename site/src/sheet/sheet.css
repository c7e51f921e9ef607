.paper { flex: none; }
.paper hgroup p { margin: 0; max-width: none; }

.peg-plan { display: block; width: 100%; max-height: 25rem; margin-block: 0.75rem; fill: currentColor; }
.peg-plan :global(.ground *) { fill: none; }
.peg-plan :global(.ground .contour) { stroke: rgb(170 125 80 / 0.5); }
.peg-plan text { font-size: 15px; font-weight: 700; text-anchor: middle; }
.line,
.centre { fill: none; stroke: currentColor; }

.pegs :global(:is(td, th)) { height: 1.9rem; padding: 0 0.25rem; font-size: 0.78rem; }
.spillways, .floors { max-width: 24rem; min-height: 0; margin-block-end: 0.75rem; }
.floors { max-width: 12rem; }
h3, .key { margin-block: 0.25rem; max-width: none; break-after: avoid; }
.total { max-width: none; margin-block: 0.75rem; text-align: end; }
.caution { margin-block: 0.25rem; max-width: none; }
.on-paper { break-inside: avoid; }

ol { margin: 0; padding-inline-start: 1.25rem; }
li { margin-block: 0.3rem; }

@media screen {
  .paper {
    width: min(48rem, 100% - 1.5rem);
    margin: 1.25rem auto;
    padding: clamp(0.75rem, 3vw, 2rem);
    background: var(--background);
    box-shadow: 0 1px 6px rgb(60 40 10 / 0.2);
  }

  .on-paper { display: none; }
}

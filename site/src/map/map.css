#map {
  display: block;
  width: 100%;
  height: 100%;
  user-select: none;
  touch-action: none;
}

#map.placing { cursor: crosshair; }

.sheet { width: 100%; }
.sheet :global(.zoomable-frame) { background: none; }

@media screen and (min-width: 56rem) {
  .sheet { height: 100%; }
}

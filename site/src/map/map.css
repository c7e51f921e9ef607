#map {
  display: block;
  width: 100%;
  height: 100%;
  user-select: none;
  touch-action: none;
}

#map.placing { cursor: crosshair; }

.sheet { position: relative; width: 100%; }
.sheet :global(.zoomable-frame) { background: none; }
.sheet :global(.zoomable-buttons) { inset: -2.5rem 0.5rem auto auto; }

.rain {
  position: absolute;
  inset: 0;
  border-radius: var(--radius);
  background: url(/rain.svg) rgb(40 60 90 / 0.1);
  pointer-events: none;
  animation: fall 0.9s linear infinite;
}

@keyframes fall {
  to { background-position: -120px 600px; }
}

@media (prefers-reduced-motion: reduce) {
  .rain { animation: none; }
}

@media screen and (min-width: 56rem) {
  .sheet { flex: 1; min-height: 0; }
}

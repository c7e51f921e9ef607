.presets { display: grid; grid-template-columns: 1fr 1fr; gap: 0.5rem; }
.presets button { flex-direction: column; gap: 0; height: auto; padding-block: 0.5rem; }
.presets small { color: inherit; font-weight: 400; }
.presets [aria-pressed="true"] { background: var(--running); color: white; }

hr { margin-block: 0.25rem; width: 100%; }

@import "stet/look";

@palette { color: #566b22; gray: warm }

:root {
  --font-heading: "Iowan Old Style", "Palatino Linotype", Palatino, Georgia, serif;
  --standing: #3f9fd0;
  --running: #1f6fb2;
}

h2 { font-family: var(--font-heading); font-size: 1.45rem; }

.panel > :is(h2, h3, p), .panel hgroup p { margin: 0; }
.panel > button { flex: none; }
.sliders { display: grid; gap: 0.3rem; }

.side-by-side {
  display: grid;
  grid-auto-columns: minmax(0, 1fr);
  grid-auto-flow: column;
  gap: 0.5rem;
}

/* A table in the side panel. */
.compact { min-height: 12rem; max-height: 100vh; }
.compact :is(td, th) { height: 2.1rem; padding: 0 0.5rem; }

dialog form > p { margin-block: 0; }

.plan-menu { --popover-width: 13rem; padding: 0; }
.plan-menu button { display: flex; justify-content: start; width: 100%; margin: 0; }
.plan-menu small { display: block; padding: 0.5rem 0.75rem 0.25rem; border-top: 1px solid var(--border); }

input:user-invalid { border-color: var(--destructive); }

[data-verdict="waiting"] { --verdict: #7a6c58; }
[data-verdict="watered"] { --verdict: #4d7022; }
[data-verdict="starved"] { --verdict: #c0301c; }
[data-verdict="thirsty"] { --verdict: #a86800; }
[data-verdict="shallow"] { --verdict: #7b4a9e; }

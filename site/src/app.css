header {
  display: flex;
  align-items: center;
  gap: 0.75rem;
  padding: 0.55rem 1rem;
  border-bottom: 1px solid var(--border);
}

header hgroup { flex: 1; gap: 0; }
h1 { font-size: 1.3rem; line-height: 1.15; }
header p { margin: 0; font-size: 0.82rem; }

main {
  display: flex;
  flex-direction: column;
  min-width: 0;
  background: light-dark(#f7f0e3, #211d18);
}

.stage { padding: 0.5rem; }

footer {
  padding: 0.75rem 1.25rem;
  border-block: 1px solid var(--border);
  background: var(--background);
}

.steps { flex: none; justify-content: space-between; padding-inline: 1rem; counter-reset: step; }

.steps :global([role="tab"])::before {
  content: counter(step) / "";
  counter-increment: step;
  opacity: 0.6;
  font-size: 0.8em;
}

.panel {
  display: flex;
  flex-direction: column;
  gap: 0.8rem;
  margin: 0;
  padding: 1rem;
}

/* On a wide screen the page fills the window, and only the side panel scrolls. */
@media screen and (min-width: 56rem) {
  .app {
    display: grid;
    grid-template: "header header" auto "side main" minmax(0, 1fr) / 23rem minmax(0, 1fr);
    height: 100dvh;
  }

  header { grid-area: header; }
  main { grid-area: main; overflow-y: auto; }
  .stage { display: flex; flex: 1; flex-direction: column; min-height: 0; }
  .panel { flex: 1; min-height: 0; overflow-y: auto; }

  aside {
    grid-area: side;
    display: flex;
    flex-direction: column;
    border-inline-end: 1px solid var(--border);
  }
}

/* On a narrow one the tabs go at the top, where they stay put whichever step is open. */
@media screen and (width < 56rem) {
  .app { display: flex; flex-direction: column; }
  aside { display: contents; }
  main { order: 1; }
  .app:has(.stage) .panel { order: 2; }
}

@media (max-width: 40rem) {
  header { gap: 0.3rem; padding-inline: 0.6rem; }
  h1 { font-size: 1rem; }
  header p { display: none; }
}

@media print {
  header,
  aside { display: none; }
  main { display: block; background: none; }
}

.advice {
  padding: 0.5rem 0.75rem;
  border-radius: var(--radius);
  background: color-mix(in srgb, var(--verdict) 13%, transparent);
}

.figures { display: block; margin: 0; }

.figures div {
  display: flex;
  justify-content: space-between;
  padding: 0.2rem 0;
  border-bottom: 1px solid var(--border);
}

dt { color: var(--muted-foreground); font-weight: 400; }
dd { margin: 0; font-weight: 600; font-variant-numeric: tabular-nums; }

.section {
  flex: none;
  width: 100%;
  max-width: 28rem;
  border-radius: var(--radius);
  background: light-dark(#eef4f5, #232a2e);
}

.trunk { fill: #6b4a2b; }
.leaves { fill: #7d9a4c; }
.pool { fill: var(--standing); opacity: 0.85; }
.bank { fill: #a9652f; stroke: #a9652f; stroke-width: 2px; stroke-linejoin: round; }
.soil { fill: #dfba8c; }
.sill { fill: none; stroke: var(--foreground); stroke-dasharray: 5 3; }
text { fill: var(--foreground); font-size: 12px; font-weight: 600; text-anchor: end; }

textarea { min-height: 9rem; max-height: 40vh; font-variant-numeric: tabular-nums; }

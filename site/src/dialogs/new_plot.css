.corners { display: grid; grid-template-columns: 1fr 1fr; gap: 0.75rem 0.5rem; }

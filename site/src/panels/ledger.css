[data-fate="soaked"] { --fate: #c99a66; }
[data-fate="at_trees"] { --fate: #6c9a2c; }
[data-fate="in_hollows"] { --fate: #8ccbe6; }
[data-fate="ran_off"] { --fate: var(--running); }

.bar {
  display: flex;
  height: 10px;
  overflow: hidden;
  border-radius: 5px;
  background: var(--muted);
}

.bar div { background: var(--fate); }

dl {
  display: flex;
  flex-wrap: wrap;
  justify-content: space-between;
  gap: 0.5rem 1rem;
  margin: 0.5rem 0 0;
}

dt {
  color: var(--muted-foreground);
  font-size: 0.8rem;
  font-weight: 400;
}

[data-fate] dt::before {
  content: "";
  display: inline-block;
  width: 0.6rem;
  height: 0.6rem;
  margin-inline-end: 0.35rem;
  border-radius: 2px;
  background: var(--fate);
}

dd {
  margin: 0;
  font-size: 1.05rem;
  font-weight: 600;
  font-variant-numeric: tabular-nums;
}

@media (max-width: 40rem) {
  dl { display: grid; grid-template-columns: repeat(3, auto); }
  .total { grid-row: span 2; }
}

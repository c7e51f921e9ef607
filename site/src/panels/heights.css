.height-form {
  display: grid;
  grid-template-columns: repeat(3, minmax(0, 1fr)) 3.6rem;
  align-items: end;
  gap: 0.5rem;
  padding-top: 0.8rem;
  border-top: 1px solid var(--border);
}

.height-form button { align-self: end; width: 100%; }
.set-aside { display: block; }

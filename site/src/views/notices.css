ul {
  display: grid;
  gap: 0.5rem;
  margin: 0;
  padding: 0;
  list-style: none;
}

li {
  display: flex;
  flex-wrap: wrap;
  align-items: center;
  gap: 0.4rem 0.75rem;
  margin: 0;
  padding: 0.65rem 1rem;
  border-radius: var(--radius);
  background: var(--warning-soft);
  color: var(--warning);
}

p { flex: 1 1 14rem; color: var(--foreground); overflow-wrap: anywhere; }
b { font-weight: 600; }
.count { color: var(--warning); }

/* It has a line to itself, under the warning's words. */
.offer {
  display: flex;
  flex: 1 0 100%;
  flex-wrap: wrap;
  align-items: center;
  gap: inherit;
  padding-inline-start: calc(1em + 0.75rem);
}

@media print { .count, .offer { display: none; } }

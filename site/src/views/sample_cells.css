/* The fields look like a table's cells until they're pointed at. */
input:not([type]) {
  width: 4.4rem;
  min-height: 2rem;
  height: 2rem;
  padding: 0 0.4rem;
  border-color: transparent;
  border-radius: 6px;
  background: var(--muted);
  box-shadow: none;
  font-variant-numeric: tabular-nums;

  &:hover { border-color: var(--input); }
  &:focus { outline: 2px solid var(--ring); outline-offset: -1px; }
  &.number { text-align: end; }
  &.long { width: 5.6rem; }
  &.tag { width: 9.75rem; }
}

.name, .boost {
  display: flex;
  align-items: center;
  gap: 0.5rem;
}

.name input:not([type]) { flex: 1; min-width: 8.25rem; font-weight: 600; }
.name [type=checkbox]:checked { border-color: transparent; background-color: var(--sample); }

.boost {
  & .slider { flex: 1; width: 5.5rem; }
  & small { width: 2.4rem; color: var(--muted-foreground); text-align: end; }
  &.moved small { color: var(--foreground); font-weight: 600; }
}

/* This is the width at which samples.css turns the rows into cards. */
@media (max-width: 74.99rem) {
  input:not([type]):is(.number, .tag, .well) { width: 100%; }
  .boost .slider { width: 0; }
}

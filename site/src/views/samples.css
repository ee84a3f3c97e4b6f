/* The fields look like a table's cells until they're pointed at. */
input:not([type]) {
  width: 4.75rem;
  min-height: 2rem;
  height: 2rem;
  padding: 0 0.4rem;
  border-color: transparent;
  border-radius: 6px;
  background: var(--muted);
  box-shadow: none;
  font-variant-numeric: tabular-nums;

  &:hover, &:focus { border-color: var(--input); }
  &:user-invalid { border-color: var(--destructive); }
  &[inputmode] { text-align: end; }
  &.long { width: 6rem; }
  &.tag { width: 9.5rem; }
}

.name, .boost {
  display: flex;
  align-items: center;
  gap: 0.5rem;
}

.name input:not([type]) { flex: 1; min-width: 9rem; font-weight: 600; }
.name [type=checkbox]:checked { border-color: transparent; background-color: var(--sample); }

.boost {
  & input { flex: 1; width: 7rem; accent-color: var(--sample); }
  & small { width: 2.4rem; color: var(--muted-foreground); text-align: end; }
  &.moved small { color: var(--foreground); font-weight: 600; }
}

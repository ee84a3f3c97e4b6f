.predicted {
  display: flex;
  align-items: center;
  gap: 0.6rem;
}

.gauge {
  position: relative;
  flex: 1;
  min-width: 5rem;
  height: 0.6rem;
  border-radius: 0.3rem;
  background: var(--secondary);

  & > span {
    display: block;
    height: 100%;
    border-radius: inherit;
    background: var(--sample);
    transition: width 120ms;
  }

  &::after {
    content: "";
    position: absolute;
    inset: -0.2rem auto -0.2rem 50%;
    border-left: 2px solid var(--foreground);
  }
}

b.depth { min-width: 3.6rem; font-weight: 600; text-align: end; }
.short .depth { color: var(--destructive); }
.why-out { color: var(--muted-foreground); font-style: italic; }

/* The fields look like a table's cells until they're pointed at. */
input:not([type]) {
  width: 4.75rem;
  min-height: 2rem;
  height: 2rem;
  padding: 0 0.4rem;
  border-color: transparent;
  border-radius: 6px;
  background: var(--muted);
  box-shadow: none;
  font-variant-numeric: tabular-nums;

  &:hover, &:focus { border-color: var(--input); }
  &:user-invalid { border-color: var(--destructive); }
  &[inputmode] { text-align: end; }
  &.long { width: 6rem; }
  &.tag { width: 9.5rem; }
}

.name, .boost {
  display: flex;
  align-items: center;
  gap: 0.5rem;
}

.name input:not([type]) { flex: 1; min-width: 9rem; font-weight: 600; }
.name [type=checkbox]:checked { border-color: transparent; background-color: var(--sample); }

.boost {
  & input { flex: 1; width: 7rem; accent-color: var(--sample); }
  & small { width: 2.4rem; color: var(--muted-foreground); text-align: end; }
  &.moved small { color: var(--foreground); font-weight: 600; }
}

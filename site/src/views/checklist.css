.sheet { width: 100%; max-width: 62rem; margin-inline: auto; }

.progress {
  display: flex;
  align-items: center;
  gap: 0.75rem;

  & progress { flex: 1; min-width: 2rem; }
  & span { white-space: nowrap; }
}

.parts { margin: 0; padding: 0; list-style: none; }

.part {
  display: grid;
  grid-template-columns: 12rem minmax(0, 1fr) 12rem;
  align-items: start;
  gap: 0.2rem 1rem;
  margin: 0;
  padding-block: 0.55rem;
  border-top: 1px solid var(--border);
  overflow-wrap: anywhere;
  break-inside: avoid;

  & small { display: block; color: var(--muted-foreground); font-weight: 400; }
  @media screen and (max-width: 48rem) { grid-template-columns: minmax(0, 1fr); }
}

h3 { display: flex; align-items: baseline; gap: 0.5rem; padding-top: 0.3rem; font-size: 1rem; }
.water { background: #a9cfe6; }

/* A rule down its side marks where a sub-pool's steps begin and end, even over several pages. */
.sub-pool {
  margin: 0 0 0.75rem;
  padding-inline-start: 0.75rem;
  border-inline-start: 3px solid var(--primary);

  & > h3 { padding-block: 0.5rem; font-size: 1.1rem; break-after: avoid; }
  & > h3 small { font-weight: 400; }
}

.line {
  display: flex;
  flex-wrap: wrap;
  align-items: center;
  gap: 0 0.75rem;
  padding: 0.35rem 0.5rem;
  border-radius: 6px;
  font-weight: 400;
  cursor: pointer;

  &:hover { background: var(--muted); }
  & input { margin: 0; }
  & > b { flex: 0 0 6rem; white-space: nowrap; font-size: 1.1rem; font-variant-numeric: tabular-nums; text-align: end; }
  & > span { flex: 1; }
  & > .fills { flex-basis: 100%; padding: 0 0 0.35rem 2.75rem; font-weight: 600; font-variant-numeric: tabular-nums; }
  &.done > :not(input) { opacity: 0.5; text-decoration: line-through; }
}

.unbroken { white-space: nowrap; }

.outcome {
  padding-top: 0.3rem;
  color: var(--muted-foreground);
  text-align: end;

  & b:not(.danger) { color: var(--foreground); }
}

.result { padding-top: 1rem; border-top: 2px solid var(--foreground); font-size: 1.1rem; }

@media print {
  .screen-only { display: none; }
  .sheet { padding: 0; border: 0; }
  .part { grid-template-columns: 9.5rem minmax(0, 1fr) 10rem; padding-block: 0.2rem; }
  .line { padding-block: 0.1rem; }
}

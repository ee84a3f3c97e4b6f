.overview { grid-template-rows: auto auto 1fr; align-content: stretch; }
.empty { grid-row: span 2; place-content: center; }

.title {
  flex: 1 1 14rem;
  height: auto;
  margin-inline-start: -0.4rem;
  padding: 0.1rem 0.4rem;
  border-color: transparent;
  background: none;
  box-shadow: none;
  font: 700 1.6rem var(--font-heading);

  &:hover, &:focus { border-color: var(--input); }
}

.figures {
  display: flex;
  flex-wrap: wrap;
  gap: 0.75rem 2.5rem;

  & dt { color: var(--muted-foreground); font-size: 0.8rem; }
  & dd { margin: 0; font-size: 1.35rem; font-weight: 600; font-variant-numeric: tabular-nums; }
  & small { color: var(--muted-foreground); font-size: 0.9rem; font-weight: 400; }
  & .bad dd { color: var(--destructive); }

  @media (max-width: 40rem) { display: grid; grid-template-columns: 1fr 1fr; gap: 0.75rem; }
}

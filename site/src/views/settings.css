fieldset {
  display: flex;
  flex-flow: row wrap;
  align-items: end;
  gap: 0.5rem;
  min-width: 0;
  margin: 0;
  padding: 0;
  border: 0;
}

legend { margin-bottom: 0.3rem; padding: 0; font-weight: 600; }
select { width: 100%; }

label {
  flex: 1 1 0;
  gap: 0.15rem;
  min-width: 0;
  color: var(--muted-foreground);
  font-size: 0.8rem;
  font-weight: 400;
}

label :global(input:not([type=checkbox])) { width: 100%; color: var(--foreground); }

.choice {
  flex: 1 0 100%;

  & label { gap: 0.5rem; color: var(--foreground); font-size: inherit; }

  /* It always has room for two lines, so that it can't push a slider away from the pointer. */
  & p { min-height: 2lh; font-size: 0.8rem; }
}

.predicted {
  display: flex;
  align-items: center;
  gap: 0.6rem;
}

.gauge {
  position: relative;
  flex: 1;
  min-width: 4rem;
  height: 0.6rem;
  border-radius: 0.3rem;
  background: var(--secondary);

  & > span {
    display: block;
    height: 100%;
    border-radius: inherit;
    background: var(--sample);
  }

  &::after {
    content: "";
    position: absolute;
    inset: -0.2rem auto -0.2rem 50%;
    border-left: 2px solid var(--foreground);
  }
}

b.depth { min-width: 3.6rem; font-weight: 600; text-align: end; }
.short .depth { color: var(--destructive); }
.why-out { color: var(--muted-foreground); font-style: italic; }

.unreadable {
  display: flex;
  flex-wrap: wrap;
  align-items: center;
  gap: 0.4rem 0.75rem;

  & p { flex: 1 1 14rem; }
}

.verdict { min-height: 1.5em; font-size: 1.05rem; }
.lanes { display: grid; gap: 0.75rem; }

.lane {
  display: grid;
  grid-template-columns: 14rem minmax(0, 1fr) 7.5rem;
  align-items: center;
  gap: 0.4rem 1.25rem;

  & > b { align-self: end; font-weight: 600; }
}

/* The slider overhangs by half its thumb, so that the thumb's center is above the line. */
.axis .slider { display: block; width: calc(100% + 1rem); max-width: none; margin: 0 -0.5rem; }

.marks {
  display: flex;
  justify-content: space-between;
  color: var(--muted-foreground);
  font-size: 0.75rem;

  & span { display: flex; justify-content: center; width: 0; }
}

.about { display: grid; gap: 0.2rem; overflow-wrap: anywhere; }
h3 { font-size: 1.05rem; }
small { display: block; color: var(--muted-foreground); }

svg[preserveAspectRatio] {
  width: 100%;
  height: 5.75rem;
  border-radius: 8px;
  background: var(--muted);
}

rect {
  fill: var(--sample);
  shape-rendering: crispEdges;
  transition: opacity 120ms;

  &.faded { opacity: 0.25; }
}

line { stroke: var(--foreground); vector-effect: non-scaling-stroke; pointer-events: none; }
.chosen { stroke-width: 2; }
.expected { stroke-dasharray: 3 4; opacity: 0.5; }

.score {
  font-variant-numeric: tabular-nums;

  & b { font-size: 1.35rem; }
  &.all b { color: var(--success); }
}

@media (max-width: 48rem) {
  .lane { grid-template-columns: minmax(0, 1fr) auto; padding-inline: 0.4rem; }
  .axis, svg[preserveAspectRatio] { grid-area: 2 / 1 / 3 / 3; }
  .score { text-align: end; }
  .verdict { min-height: 3em; }
  .lanes { gap: 1.25rem; }
}

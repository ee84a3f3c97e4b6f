figure {
  display: flex;
  flex-direction: column;
  padding-inline-start: 0.9rem;

  /* A longer key takes its room from the ribbons, so that it can't push a slider away. */
  contain: size;
  min-height: 14.3rem;

  & > small { margin-block: 0.3rem; color: var(--muted-foreground); font-size: 0.8rem; }
  &:has(.pointed) .segment:not(.pointed) { opacity: 0.4; }
}

.reads, .tube { display: flex; height: 3.1rem; }
.reads { overflow: hidden; border-radius: 8px 8px 0 0; }

svg { flex: 1 1 4.5rem; width: 100%; min-height: 0; }

path {
  fill: var(--sample);
  opacity: 0.3;
  transition: opacity 120ms;

  &.pointed { opacity: 0.85; }
}

/* The tube lies on its side, with its cap on the left. */
.tube {
  overflow: hidden;
  border-radius: 0 4rem 4rem 0 / 0 50% 50% 0;
  outline: 2px solid var(--input);
}

.cap {
  position: relative;

  &::before {
    content: "";
    position: absolute;
    top: -0.4rem;
    right: 100%;
    width: 0.9rem;
    height: 3.9rem;
    border-radius: 4px;
    background: repeating-linear-gradient(var(--input) 0 4px, var(--muted-foreground) 4px 6px);
  }
}

.label, .buffer {
  display: grid;
  height: 100%;
  align-content: center;
  overflow: hidden;
  container-type: inline-size;
  font-size: 0.75rem;
  line-height: 1.3;
  text-align: center;
  white-space: nowrap;
}

.segment {
  flex: none;
  background: var(--sample);
  color: #16201b;
  transition: opacity 120ms;
}

/* A sub-pool is darker than any sample. */
figure .sub-pool { --sample: oklch(0.48 0.09 var(--hue)); }
.segment.sub-pool { color: white; }

.key { display: flex; flex-wrap: wrap; column-gap: 0.75rem; }

.label { box-shadow: -1px 0 var(--card) inset; }

.buffer {
  flex: 1;
  background: light-dark(#e6f1f8, #22313b);
  color: var(--muted-foreground);
}

/* A label that wouldn't fit is left to the tooltip. */
span { overflow: hidden; padding-inline: 0.25rem; text-overflow: ellipsis; }
@container (max-width: 2.9rem) { span { display: none; } }
@container (max-width: 2.1rem) { .reads b { display: none; } }
@container (max-width: 1.5rem) { b { display: none; } }

/* Its padding lines it up with <main>, however wide the window is. */
.top {
  display: flex;
  flex-wrap: wrap;
  align-items: center;
  gap: 0.25rem 2rem;
  padding: 0.6rem max(clamp(0.75rem, 2.5vw, 2rem), 50% - 40rem);
  border-bottom: 1px solid var(--border);
  background: var(--card);
}

h1 {
  display: flex;
  align-items: center;
  gap: 0.5rem;
  color: var(--primary-text);
  font-size: 1.4rem;
}

.tagline { flex: 1; text-align: end; }
@media (max-width: 62rem) { .tagline { display: none; } }

.undo { display: flex; margin-inline-start: auto; }

@media print { .top { display: none; } }

.alert { margin-bottom: 1.25rem; }

.design {
  display: grid;
  grid-template-columns: minmax(0, 1fr);
  gap: 1.25rem;

  @media (min-width: 60rem) { grid-template-columns: minmax(0, 1fr) 23rem; }
}

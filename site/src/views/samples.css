.caption { display: none; color: var(--muted-foreground); font-size: 0.75rem; }

/* There are many columns, so they sit closer than usual. */
.samples :global(:is(th, td)) { padding: 0.3rem 0.2rem; }

@media (min-width: 75rem) {
  .samples :global(td:nth-child(10)) { width: 18%; padding-inline-start: 0.75rem; }
}

/* Without room for a row, each sample is a card whose fields have captions. */
@media (max-width: 74.99rem) {
  .samples :global(:is(table, tbody)) { display: block; min-width: 0; }
  .samples :global(thead) { display: none; }

  .samples :global(tbody tr) {
    display: grid;
    grid-template-columns: repeat(4, minmax(0, 1fr));
    grid-template-areas:
      "name name name remove"
      "tag tag boost boost"
      "conc stock genome want"
      "well share depth depth";
    padding: 0.6rem 0;
    border-bottom: 1px solid var(--border);
  }

  .samples :global(td) {
    display: block;
    width: auto;
    height: auto;
    padding: 0.2rem 0.3rem;
    border: 0;
    text-align: start;
  }

  .samples :global(td:only-child) { grid-area: 1 / 1 / -1 / -1; }
  .samples :global(td:nth-child(1):not(:only-child)) { grid-area: name; }
  .samples :global(td:nth-child(2)) { grid-area: tag; }
  .samples :global(td:nth-child(3)) { grid-area: well; }
  .samples :global(td:nth-child(4)) { grid-area: conc; }
  .samples :global(td:nth-child(5)) { grid-area: stock; }
  .samples :global(td:nth-child(6)) { grid-area: genome; }
  .samples :global(td:nth-child(7)) { grid-area: want; }
  .samples :global(td:nth-child(8)) { grid-area: boost; }
  .samples :global(td:nth-child(9)) { grid-area: share; }
  .samples :global(td:nth-child(10)) { grid-area: depth; }
  .samples :global(td:nth-child(11)) { grid-area: remove; text-align: end; }
  .caption { display: block; }
}

@media (min-width: 44rem) and (max-width: 74.99rem) {
  .samples :global(tbody tr) {
    grid-template-columns: repeat(8, minmax(0, 1fr));
    grid-template-areas:
      "name name name boost boost share depth depth"
      "tag tag well conc stock genome want remove";
    align-items: end;
  }
}

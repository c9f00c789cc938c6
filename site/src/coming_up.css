.coming-up { display: grid; gap: 0.6rem; padding: 0; list-style: none }
.coming-up:empty { display: none }

/* An outline, where a tip that's due has a solid card. */
.upcoming {
  display: grid;
  grid-template-columns: auto minmax(0, 1fr);
  gap: 0.7rem;
  margin: 0;
  padding: 0.8rem 1rem;
  border: 1px dashed var(--muted-foreground);
  border-radius: var(--radius);
  overflow-wrap: anywhere;
}
.stack { gap: 0.4rem }
.upcoming :global(h3) { font-size: 1rem }
.upcoming :global(.prose) { color: var(--muted-foreground) }
ul { padding: 0; list-style: none }
.row { margin: 0; padding-block: 0.15rem }
a { font-weight: 600 }

/* A tip can have 2,000 rows, which needn't be laid out until it's scrolled to. */
.upcoming { content-visibility: auto; contain-intrinsic-size: auto 7rem }

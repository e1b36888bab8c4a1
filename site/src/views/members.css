.members {
  display: grid;
  gap: 0.5rem;
  grid-template-columns: minmax(0, 1fr);
  padding-top: 0.875rem;
  border-top: 1px solid var(--border);
}

ol {
  display: grid;
  grid-template-columns: repeat(auto-fill, minmax(8.5rem, 1fr));
  gap: 0.5rem;
  margin: 0;
  padding: 0;
  list-style: none;
}

li { display: grid; grid-template-columns: minmax(0, 1fr); margin: 0; }

/* This keeps the pager to one line on a phone. */
@media (max-width: 400px) {
  .members :global(nav) { column-gap: 0; }
}

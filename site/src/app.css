.page { max-width: 100rem; margin: 0 auto; padding: 0 1rem 2rem; }

main {
  display: grid;
  grid-template-columns: minmax(0, 1fr) 21rem;
  gap: 0.75rem;
  align-items: start;
}

.main-column, .side-column { display: grid; grid-template-columns: minmax(0, 1fr); gap: 0.75rem; }

.side-column {
  position: sticky;
  top: 0.75rem;
  max-height: calc(100dvh - 1.5rem);
  overflow-y: auto;
}

/* In one column, the outcome goes straight after the references that are cut. */
@media (max-width: 1172px) {
  main { grid-template-columns: minmax(0, 1fr); }
  .main-column, .side-column { display: contents; }
  main :global(.about) { order: -3; }
  main :global(.focus) { order: -2; }
  main :global(.outcome) { order: -1; }
}

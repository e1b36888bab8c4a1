.tables {
  display: grid;
  grid-template-columns: minmax(0, 1fr);
  gap: 0.875rem;
  padding-top: 0.5rem;
}

.name, .kind { display: inline-grid; grid-template-columns: minmax(0, auto); }
.name { max-width: 16rem; font-size: 13px; font-weight: 600; }
.kind { max-width: max(16rem, 28vw); }
.name:hover { color: var(--primary-text); }
.reference { display: grid; grid-template-columns: 9rem max-content; gap: 0.375rem; align-items: center; }

.bar {
  display: inline-flex;
  width: 4rem;
  height: 6px;
  margin-left: 0.625rem;
  overflow: hidden;
  border-radius: 3px;
  background: var(--accent);
  vertical-align: middle;
}

.bar span { background: var(--primary); }

/* On a phone a row is a card, in which the held object would get only what its buttons leave. */
.tables :global(.held) { flex-basis: 100%; grid-column: 1 / -1; }

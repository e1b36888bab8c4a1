.help { width: min(40rem, 100vw - 1.5rem); max-width: none; }
h2 { outline: none; }

.terms {
  display: grid;
  grid-template-columns: auto 1fr;
  gap: 0.375rem 1rem;
  padding-bottom: 1rem;
  border-bottom: 1px solid var(--border);
}

dt { color: var(--foreground); font-weight: 600; }
dt, dd { margin: 0; font-size: inherit; }
dd { color: var(--muted-foreground); }

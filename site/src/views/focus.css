.focus {
  display: grid;
  gap: 1rem;
  grid-template-columns: minmax(0, 1fr);
  align-content: start;
  outline: none;
}

header {
  display: flex;
  flex-wrap: wrap;
  align-items: center;
  gap: 0.5rem 0.75rem;
  scroll-margin-top: 5rem;
}

hgroup { flex: 1 1 18rem; min-width: 0; }
h2 { margin: 0; font-size: 1.45rem; letter-spacing: -0.015em; overflow-wrap: anywhere; }
p { margin: 0.125rem 0 0; color: var(--muted-foreground); overflow-wrap: anywhere; }

.name { color: var(--primary-text); }
.is-root { color: var(--root); }
.is-freed { color: var(--freed); }
.is-garbage { color: var(--muted-foreground); }

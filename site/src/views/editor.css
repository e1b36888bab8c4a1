.editor { width: min(60rem, 100vw - 1.5rem); max-width: none; }
.body { display: grid; grid-template-columns: minmax(0, 1fr) 16.5rem; gap: 1.25rem; }
.drop { --code-min-height: min(24rem, 45dvh); --code-max-height: min(24rem, 45dvh); min-width: 0; }

.format { display: grid; gap: 0.375rem; align-content: start; font-size: 13px; }
.format p { margin: 0 0 0.625rem; color: var(--muted-foreground); }
.format code { padding: 0.375rem 0.5rem; }

.problems {
  margin: 0;
  padding: 0.625rem 0.875rem;
  border-radius: var(--radius);
  background: var(--destructive-soft);
  color: var(--destructive);
  list-style: none;
  overflow-wrap: anywhere;
}

.problems + p { margin-top: 0.75rem; }

footer, .question { display: flex; flex-wrap: wrap; gap: 0.5rem; }
.question { align-items: center; font-weight: 600; }

@media (max-width: 760px) {
  .body { grid-template-columns: minmax(0, 1fr); }
  .drop { --code-min-height: 14rem; --code-max-height: 14rem; }
}

.outcome {
  display: grid;
  gap: 0.75rem;
  grid-template-columns: minmax(0, 1fr);
  align-content: start;
  outline: none;
}

section + section { padding-top: 0.5rem; border-top: 1px solid var(--border); }
header { display: flex; align-items: center; min-height: 1.75rem; }
header h2 { flex: 1; }
p { margin: 0; color: var(--muted-foreground); }

/* The text has room for two lines, so that a cut doesn't move the buttons under it. */
.freed p { min-height: 2lh; }

.freed strong {
  color: var(--muted-foreground);
  font-size: 2.75rem;
  letter-spacing: -0.03em;
  line-height: 1.1;
}

.has-some strong { color: var(--freed); }

.gauge {
  height: 6px;
  margin: 0.5rem 0;
  overflow: hidden;
  border-radius: 3px;
  background: var(--accent);
}

.gauge div { height: 100%; background: var(--success-mark); transition: width 0.5s; }

ul { max-height: 14.5rem; margin: 0 -4px; padding: 0 4px; overflow-y: auto; list-style: none; }

li {
  display: grid;
  grid-template-columns: minmax(0, 1fr) 7.75rem auto;
  gap: 0.375rem;
  align-items: center;
  min-height: 46px;
  margin: 0;
}

li.of-kind { grid-template-columns: minmax(0, 1fr) 9.75rem; min-height: 52px; }

.ends {
  display: grid;
  grid-template-columns: minmax(0, 1fr);
  gap: 0;
  font-size: 13px;
  font-weight: 600;
  line-height: 1.25;
  text-align: start;
}

.ends small { display: flex; gap: 1ch; color: var(--muted-foreground); font-size: 11px; font-weight: 400; }
.ends:hover { color: var(--primary-text); }

.tally {
  position: sticky;
  bottom: 0.75rem;
  z-index: 2;
  width: fit-content;
  margin: 0.75rem auto 0;
  padding: 0.5rem 1rem;
  border-radius: 2rem;
  background: var(--foreground);
  color: var(--card);
  font-weight: 600;
  pointer-events: none;
}

/* So that it doesn't cover a name that Tab has just reached. */
:global(html:has(.tally)) { scroll-padding-bottom: 4rem; }

@media (min-width: 1173px) {
  .tally { display: none; }
}

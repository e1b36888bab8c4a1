.object {
  display: grid;
  gap: 0;
  grid-template-columns: minmax(0, 1fr);
  align-content: center;
  box-sizing: border-box;
  flex: 0 1 auto;
  min-width: 0;
  max-width: 14rem;
  min-height: 42px;
  padding: 0 0.625rem;
  border: 1px solid color-mix(in srgb, var(--input) 55%, transparent);
  border-radius: var(--radius);
  background: var(--card);
  line-height: 1.25;
  text-align: start;
  transition: background-color 0.3s, border-color 0.15s;
}

.title { display: flex; align-items: center; gap: 0.3rem; font-size: 13px; font-weight: 600; }
small { color: var(--muted-foreground); font-size: 11px; }

.is-centered { border-color: var(--primary); background: var(--selected); }
.is-root { border-color: var(--warning-mark); background: var(--root-soft); color: var(--root); }
.is-freed { border-color: var(--success-mark); background: var(--freed-soft); color: var(--freed); }
.is-garbage { border-style: dashed; background: var(--muted); color: var(--muted-foreground); }
.object:hover { border-color: var(--primary); }

/* An unfolded name may reach over the cards above and below. */
.object:focus-visible { position: relative; z-index: 1; }

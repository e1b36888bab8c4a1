@import "stet/look";

@palette { color: #5847d6 }

/* Each color has one meaning everywhere on the page. The centered object has the palette's own. */
:root {
  --background: var(--card);
  --font-size: 14px;
  --radius: 8px;
  --font-names: ui-monospace, "SF Mono", Menlo, Consolas, "Liberation Mono", monospace;
  --root: var(--warning);
  --root-soft: var(--warning-soft);
  --freed: var(--success);
  --freed-soft: var(--success-soft);
  --cut: var(--destructive);
  --cut-soft: var(--destructive-soft);
}

html, body { background: light-dark(#f3f3f8, #0e0e13); }

.panel {
  min-width: 0;
  padding: 1rem 1.25rem;
  border: 1px solid var(--border);
  border-radius: 14px;
  background: var(--card);
}

.caption {
  margin: 0;
  color: var(--muted-foreground);
  font-size: 11px;
  font-weight: 600;
  letter-spacing: 0.07em;
  text-transform: uppercase;
}

.name { font-family: var(--font-names); }
.clipped { min-width: 0; overflow: hidden; text-overflow: ellipsis; white-space: nowrap; }
[role="tooltip"] { overflow-wrap: anywhere; }

@media (max-width: 600px) {
  .panel { padding: 0.875rem; }
}

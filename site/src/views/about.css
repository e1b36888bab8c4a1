.about { display: grid; gap: 0.375rem; }
p { margin: 0; }
small { color: var(--muted-foreground); font-size: 12px; }

.marker { color: var(--muted-foreground); }
.marker.is-needed { background: var(--foreground); color: var(--card); }

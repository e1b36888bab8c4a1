.map { outline: none; }
header { display: flex; flex-wrap: wrap; align-items: center; gap: 0.5rem; margin-bottom: 0.5rem; }
hgroup { flex: 1 1 16rem; }
p { margin: 0; color: var(--muted-foreground); font-size: 13px; }

.blocks { position: relative; transition: height 0.5s; }

.zone, .block {
  position: absolute;
  box-sizing: border-box;
  transition: left 0.6s, width 0.6s, top 0.6s, background-color 0.2s, color 0.2s;
}

.zone {
  height: 24px;
  border-right: 2px solid var(--card);
  box-shadow: inset 0 -2px;
  font-size: 12px;
  font-weight: 600;
  line-height: 22px;
}

.zone.is-freed { color: var(--freed); }
.zone.is-garbage { color: var(--muted-foreground); }

/* A size that doesn't fit beside the name wraps out of sight. */
.block {
  display: flex;
  flex-wrap: wrap;
  align-content: start;
  justify-content: start;
  gap: 0;
  min-width: 0;
  height: 26px;
  min-height: 0;
  padding: 0;
  overflow: hidden;
  border: 0;
  border-right: 2px solid var(--card);
  border-radius: 4px 6px 6px 4px;
  background-color: var(--accent);
  font-size: 12px;
  line-height: 26px;
}

.strip { min-width: 4px; }
.block span { padding-left: 0.4rem; white-space: nowrap; }
.block .name { font-weight: 600; }
.block:hover { filter: brightness(0.94); }

.block.is-root { background-color: light-dark(#fbe0a2, #57400f); }
.block.is-retained { background-color: light-dark(#d9d5ff, #3a3378); }
.block.is-freed, .block.at-stake { background-color: light-dark(#b9ebc8, #17502e); }
.block.is-garbage { background-color: var(--muted); color: var(--muted-foreground); }
.block.is-centered { background-color: var(--primary); color: var(--primary-foreground); }
.block.is-centered:is(.is-freed, .at-stake) { background-color: var(--freed); color: var(--card); }

.block.at-stake, .block.is-garbage {
  background-image: repeating-linear-gradient(135deg, #8882 0 5px, transparent 5px 10px);
}

@media (prefers-reduced-motion: reduce) {
  .blocks, .zone, .block { transition: none; }
}

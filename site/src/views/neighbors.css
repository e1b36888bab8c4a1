.frame { container-type: inline-size; }

.neighbors {
  display: grid;
  grid-template: auto minmax(208px, auto) auto / minmax(0, 1fr) clamp(9.75rem, 18cqw, 14rem) minmax(0, 1fr);
  align-items: center;
  padding-top: 0.875rem;
  border-top: 1px solid var(--border);
}

.holders { grid-column: 1; }
.holdings { grid-column: 3; }
h3 { grid-row: 1; padding-bottom: 0.25rem; }
h3.holdings { text-align: end; }
.pager { grid-row: 3; }

.hub {
  --tone: var(--primary-text);
  --fill: var(--selected);
  display: grid;
  grid-area: 2 / 2;
  padding: 0.75rem;
  border: 2px solid var(--tone);
  border-radius: 14px;
  background: var(--fill);
  box-shadow: 0 8px 32px -8px color-mix(in srgb, var(--tone) 45%, transparent);
  overflow-wrap: anywhere;
  transition: background-color 0.3s, border-color 0.3s, box-shadow 0.3s;
}

.hub.is-root { --tone: var(--root); --fill: var(--root-soft); }
.hub.is-freed { --tone: var(--freed); --fill: var(--freed-soft); }
.hub.is-garbage { --tone: var(--muted-foreground); --fill: var(--muted); border-style: dashed; }
.hub strong { color: var(--tone); font-size: 1.05rem; line-height: 1.25; }
.kind { justify-self: start; min-height: 24px; font-size: 13px; text-align: start; white-space: normal; }

dl {
  display: grid;
  align-items: baseline;
  grid-template-columns: auto 1fr;
  gap: 0.125rem 0.5rem;
  margin: 0.625rem 0 0;
}

dt { color: var(--muted-foreground); }
dd { margin: 0; font-weight: 600; text-align: end; }

.wing { position: relative; display: flex; grid-row: 2; }
.wing.holdings, .holdings li { flex-direction: row-reverse; }
.wing p { margin: 0; color: var(--muted-foreground); }
ul { width: 83%; margin: 0; padding: 0; list-style: none; }
li { display: flex; align-items: center; height: 52px; margin: 0; }
.end-object, .label { display: grid; grid-template-columns: minmax(0, 1fr); min-width: 0; }
.end-object { flex: 4 1 7rem; max-width: 14rem; }
.label { flex: 1 0 7.75rem; max-width: 10rem; }
.of-kind .end-object { flex-basis: 9rem; }
.of-kind .label { flex-basis: 9.75rem; max-width: 12rem; }

li, path { --wire: var(--input); --line: solid; }
.in-chain { --wire: var(--primary-text); }
.is-idle, .is-looped { --wire: color-mix(in srgb, var(--input) 40%, var(--card)); }
.is-cut { --wire: var(--cut); --line: dotted; }
.is-weak { --line: dashed; }
path.is-cut { stroke-dasharray: 2 4; }
path.is-weak { stroke-dasharray: 5 4; }

.wire { position: relative; flex: 1 0 1rem; border-top: 2px var(--line) var(--wire); }

svg {
  position: absolute;
  top: 0;
  right: 7px;
  width: calc(17% - 7px);
  height: 100%;
  overflow: visible;
}

.holdings svg { right: auto; left: 0; width: 17%; scale: -1 1; }

path {
  fill: none;
  stroke: var(--wire);
  stroke-width: 2;
  vector-effect: non-scaling-stroke;
  transition: stroke 0.3s;
}

/* Arrowheads point into the hub from one side, and into each held object on the other. */
.wing.holders:has(svg)::after, .holdings .wire::after {
  content: "";
  position: absolute;
  border: 5px solid transparent;
  border-right: 0;
  border-left: 8px solid var(--wire, var(--input));
}

.wing.holders::after { top: calc(50% - 5px); right: 0; }
.wing.holders:has(.in-chain)::after { border-left-color: var(--primary-text); }
.holdings .wire { margin-right: 6px; }
.holdings .wire::after { top: -6px; right: -6px; }

/* With no room for three columns, the holders go above the hub and the holdings below it. */
@container (max-width: 46rem) {
  .neighbors { display: flex; flex-direction: column; align-items: stretch; }
  .hub { margin: 0.75rem 0; }
  h3.holdings { text-align: start; }
  .wing.holdings { flex-direction: row; }
  ul { width: 100%; max-width: 28rem; }
  svg, .wing.holders::after { display: none; }
}

/* A line is clipped at its end, so it runs against its name. The <bdi> keeps the name in order. */
.keeps-end { display: block; direction: rtl; text-align: left; }
.keeps-end:has(> :dir(rtl)) { direction: ltr; }

/* The keyboard unfolds a name. A tooltip isn't enough, since none comes if Tab scrolls the page, or
   for the finder's active option, which doesn't have the focus. */
:global(:is([data-tip]:focus-visible, [role="option"][aria-selected="true"])) .keeps-end {
  overflow-wrap: anywhere;
  white-space: normal;
}

/* A name's tooltip lies over the next row of its list, which has to stay in the pointer's reach. */
:global(.page:has([aria-describedby].keeps-end, [aria-describedby] .keeps-end))
  :global(.floating-panel:has([role="tooltip"])) {
  pointer-events: none;
}

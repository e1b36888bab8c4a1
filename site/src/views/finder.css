.finder { display: grid; flex: 0 1 18rem; grid-template-columns: minmax(0, 1fr); }
.finder :global([role="listbox"]) { grid-template-columns: minmax(0, 1fr); }
.name, .kind { font-size: 13px; }
small { white-space: nowrap; }

@media (max-width: 600px) {
  .finder { flex: 1 1 100%; }
}

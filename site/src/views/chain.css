.chain {
  display: grid;
  gap: 0.5rem;
  grid-template-columns: minmax(0, 1fr);
  padding-top: 0.875rem;
  border-top: 1px solid var(--border);
}

ol { display: flex; flex-wrap: wrap; row-gap: 0.5rem; margin: 0; padding: 0; list-style: none; }
li { --wire: var(--input); display: flex; align-items: center; max-width: 100%; margin: 0; }
li.is-strong { --wire: var(--primary-text); }
li.is-cut { --wire: var(--cut); }
li.is-cut .wire { border-top-style: dotted; }

.wire { position: relative; flex: none; width: 10px; border-top: 2px solid var(--wire); }
.arrow { margin-right: 6px; }

.arrow::after {
  content: "";
  position: absolute;
  top: -6px;
  left: 9px;
  border: 5px solid transparent;
  border-right: 0;
  border-left: 7px solid var(--wire);
}

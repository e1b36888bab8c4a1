.cutter {
  display: inline-flex;
  align-items: center;
  justify-content: start;
  gap: 0.375rem;
  box-sizing: border-box;
  max-width: 10rem;
  height: 34px;
  padding: 0 0.7rem 0 0.55rem;
  border: 1px solid var(--border);
  border-radius: 17px;
  background: var(--muted);
  color: var(--muted-foreground);
  line-height: 1.15;
  text-align: start;
  transition: background-color 0.15s, border-color 0.15s, color 0.15s;
}

.bundle { max-width: 12rem; height: 46px; border-radius: 14px; }

.words { display: grid; min-width: 0; }
.name { color: var(--foreground); font-size: 11px; }
.count, .effect { color: inherit; font-size: 11px; }
.frees .effect { color: var(--freed); font-weight: 600; }

.is-weak { border: 1px dashed var(--input); background: var(--card); }
.is-cut, .cutter:hover { border-color: var(--cut); color: var(--cut); }
.is-cut { background: var(--cut-soft); }
.is-cut .name { color: inherit; text-decoration: line-through; }

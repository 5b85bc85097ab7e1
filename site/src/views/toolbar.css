.toolbar { justify-content: space-between; }
.row > button[aria-pressed=true] { background: var(--curve); color: var(--sheet); }

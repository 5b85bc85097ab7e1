.level {
  display: grid;
  grid-template-columns: minmax(0, 1fr) auto;
  align-items: center;
  gap: .3rem .75rem;
  padding-top: .7rem;
  border-top: 1px solid var(--border);
}

.level-title { display: flex; grid-column: 1 / -1; justify-content: space-between; }
output { font-weight: 600; font-variant-numeric: tabular-nums; }
input { width: 100%; }

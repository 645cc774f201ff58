.strip { display: grid; grid-template-columns: repeat(20, minmax(0, 1fr)); gap: 2px }

.cell {
  display: flex;
  flex-direction: column;
  align-items: center;
  justify-content: center;
  gap: 0;
  height: 1.85rem;
  min-height: 0;
  padding: 0;
  overflow: hidden;
  border: 1px solid transparent;
  border-radius: 5px;
  background: var(--fill, var(--muted));
  color: var(--ink, var(--muted-foreground));
  font-size: 0.75rem;
  font-variant-numeric: tabular-nums;
  line-height: 1;
  cursor: pointer;
}

.cell small { color: inherit; font-size: 0.6rem; font-weight: 700 }

.cell:hover { border-color: var(--ink) }

.cell[data-standing="falls_back"], .swatch {
  border: var(--dashes);
  background: var(--stripes);
}

.cell[data-standing="stranded"] { background: var(--destructive-soft); color: var(--destructive) }

.cell[aria-checked="true"] { z-index: 1; outline: 2px solid var(--foreground); font-weight: 700 }

.cell:focus-visible { outline: 3px solid var(--primary) }

.strip-foot {
  display: flex;
  flex-wrap: wrap;
  align-items: center;
  justify-content: space-between;
  gap: 0.25rem 1rem;
  margin-block: 0.4rem;
  color: var(--muted-foreground);
  font-size: 0.75rem;
}

.legend { display: flex; flex-wrap: wrap; gap: 0.3rem 0.7rem; margin: 0; padding: 0; list-style: none }

.legend li, .pager { display: flex; align-items: center; gap: 0.25rem; margin: 0 }

.legend :global(.key) { padding-inline: 0.35rem; font-size: 0.68rem }

.swatch { width: 1.3rem; height: 1rem; border-radius: 4px }

@media (width < 44rem) {
  .strip { grid-template-columns: repeat(10, minmax(0, 1fr)) }
}

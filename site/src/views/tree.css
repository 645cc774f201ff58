.sentences { container-type: inline-size }

.sentences :global([role="tree"]) { max-height: max(24rem, 85vh); border: 0; background: none }

.sentences :global([role="treeitem"]) { height: auto; min-height: 2.25rem }

.sentences :global([role="treeitem"] > :has(.line)) { flex: 1 }

.line { display: flex; flex: 1; align-items: center; gap: 0.5rem; min-width: 0; white-space: normal }

.turn { display: flex; flex: none; align-items: center; gap: 0.4rem; min-width: 10.5rem }

.variable, .reach { color: var(--muted-foreground); font-size: 0.78rem }

.reach { flex: none; max-width: 12rem; font-variant-numeric: tabular-nums }

.tags { display: flex; flex-wrap: wrap; gap: 0.25rem }

.tag {
  padding: 0.05rem 0.4rem;
  border-radius: 0.3rem;
  background: var(--warning-soft);
  color: var(--warning);
  font-size: 0.75rem;
  font-weight: 600;
  white-space: nowrap;
}

.line :global(.wording) { flex: 1; padding-block: 0.15rem; font-size: 1.1rem; text-align: right }

.line[data-standing="dead"] :global(.wording) {
  color: var(--muted-foreground);
  text-decoration: line-through;
  text-decoration-thickness: 1px;
}

.line[data-standing="dead"] .reach { color: var(--destructive) }

@container (width < 42rem) {
  .line { flex-wrap: wrap; gap: 0 0.5rem; padding-block: 0.3rem }
  .turn { min-width: 0 }
  .line :global(.wording) { flex-basis: 100% }
}

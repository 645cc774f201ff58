.sentences { container-type: inline-size }

.sentences :global([role="tree"]) { --indent: 1.4rem; border: 0; background: none }

.sentences :global([role="treeitem"]) {
  position: relative;
  height: auto;
  min-height: 2.25rem;
  /* The row indents itself by 1rem for each level already. */
  padding-inline-start: calc(0.25rem + var(--level) * (var(--indent) - 1rem));
}

.sentences :global([role="treeitem"][aria-current="true"]) { background: var(--selected) }

/* The tree's lines. Each level has a rail, and the last of them turns toward the row. */

.rails { position: absolute; inset: 0 auto 0 0.75rem; display: flex; --rail: 1px solid light-dark(#bdb5a8, #57524a) }

.rails > span { position: relative; width: var(--indent) }

.rails > .goes-on::before { content: ""; position: absolute; inset: 0 auto 0 0; border-left: var(--rail) }

.rails > :last-child::after {
  content: "";
  position: absolute;
  inset: 0 0.6rem auto 0;
  height: 1.125rem;
  border-bottom: var(--rail);
  border-left: var(--rail);
  border-bottom-left-radius: 0.5rem;
}

.sentences :global([role="treeitem"] > :has(.line)) { flex: 1 }

/* A leaf has no arrow, so its line runs on through that space. */
.rails.to-leaf > :last-child::after { right: -0.5rem }

.line {
  display: flex;
  flex: 1;
  flex-wrap: wrap;
  align-items: center;
  gap: 0 0.5rem;
  min-width: 0;
  white-space: normal;
}

.turn { display: flex; flex: none; align-items: center; gap: 0.4rem; min-width: 10.5rem }

.variable, .reach { color: var(--muted-foreground); font-size: 0.78rem }

.reach { flex: none; max-width: 12rem; font-variant-numeric: tabular-nums }

.tags { display: flex; flex-wrap: wrap; gap: 0.25rem }

.tag {
  padding: 0.05rem 0.4rem;
  border-radius: 0.3rem;
  background: var(--warning-soft);
  color: var(--warning);
  font-size: 0.75rem;
  font-weight: 600;
  white-space: nowrap;
}

.line :global(.wording) { flex: 1 1 11rem; padding-block: 0.15rem; font-size: 1.1rem; text-align: right }

.line[data-standing="dead"] :global(.wording) {
  color: var(--muted-foreground);
  text-decoration: var(--struck);
}

.line[data-standing="dead"] .reach { color: var(--destructive) }

/* The English, under its Arabic sentence. */

.line:has(.originals) { padding-block-start: 0.3rem }

.originals { display: grid; flex: 1 1 100%; justify-items: end; min-width: 0; padding-block-end: 0.3rem }

.originals .plain {
  display: flex;
  flex-wrap: wrap;
  align-items: baseline;
  justify-content: end;
  gap: 0 0.6rem;
  width: auto;
  min-height: 1.5rem;
  color: var(--muted-foreground);
  font-size: 0.875rem;
  text-align: right;
  white-space: normal;
  cursor: pointer;
}

.originals .plain:is(:hover, [aria-pressed="true"]) { color: var(--foreground) }

.values { color: var(--muted-foreground); font: 0.72rem var(--mono); overflow-wrap: anywhere }

.values::after { content: ":" / "" }

.fold { font-size: 0.78rem }

@container (width < 34rem) {
  .line { padding-block: 0.3rem }
  .sentences :global([role="tree"]) { --indent: 1.1rem }
  .turn { min-width: 0 }
  .line :global(.wording) { flex-basis: 100% }
}

ul { margin: 0; padding: 0; overflow: auto; list-style: none; outline: none }

li {
  display: grid;
  grid-template-columns: auto minmax(0, 1fr);
  gap: 0.6rem;
  margin: 0;
  padding-block: 0.6rem;
  border-top: 1px solid var(--border);
}

h3 { margin: 0; font-size: 0.875rem; overflow-wrap: anywhere }

p { margin: 0; color: var(--muted-foreground); font-size: 0.8rem }

.all-clear { color: var(--success) }

.severity { color: var(--muted-foreground); line-height: 1.2 }

[data-severity="error"] .severity { color: var(--destructive) }

[data-severity="warning"] .severity { color: var(--warning) }

.spots { display: flex; flex-wrap: wrap; align-items: center; gap: 0.3rem; margin-top: 0.35rem; font-size: 0.8rem }

.spots button { height: auto; min-height: 1.5rem; padding: 0 0.5rem; font-size: 0.75rem; white-space: normal }

.spot { font-family: var(--mono) }

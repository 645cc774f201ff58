.samples { display: flex; flex-wrap: wrap; gap: 0.5rem 1.25rem; margin-block-end: 0.75rem }

.samples label { display: flex; flex: 0 1 auto; align-items: center; gap: 0.5rem; min-width: 0 }

.samples bdi { color: var(--muted-foreground); font: 0.8rem var(--mono); overflow-wrap: anywhere }

.samples input { flex: none; width: 12rem }

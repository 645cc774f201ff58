.trial > header { gap: 0.5rem 1.25rem }

.control { display: flex; align-items: center; gap: 0.5rem; max-width: 100% }

.control > bdi, .variable { color: var(--muted-foreground); font: 0.8rem var(--mono) }

.on-strip > bdi { color: var(--primary-text); font-weight: 700 }

.control input { width: 7.5rem; font-weight: 600 }

.control input:invalid { border-color: var(--destructive); outline-color: var(--destructive) }

.refusal { display: none; color: var(--destructive) }

input:invalid + .refusal { display: block }

.segmented { flex-wrap: wrap }

.verdict {
  display: flex;
  flex-flow: row-reverse wrap;
  align-items: center;
  gap: 0.25rem 1.5rem;
  min-height: 4.5rem;
  padding: 0.5rem 1rem;
  border-radius: var(--radius);
  background: var(--paper);
}

.said { flex: 1 1 auto; text-align: right }

.sentence { margin: 0; font-size: 1.75rem; line-height: 1.5 }

.original { margin: 0; color: var(--muted-foreground); font-size: 1.1rem }

.sentence del { color: var(--muted-foreground); text-decoration: var(--struck) }

/* No number leads to dead wording, so none should look chosen beside it. */
.trial:has(del) :global(.cell:not(:focus-visible)) { outline: none; font-weight: inherit }

.sentence :global(.wording) { display: block }

.reasons { display: grid; flex: 1 1 20rem; gap: 0.3rem; margin: 0; padding: 0; font-size: 0.85rem; list-style: none }

.reasons li { display: flex; align-items: baseline; gap: 0.5rem; margin: 0 }

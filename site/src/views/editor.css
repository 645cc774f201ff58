/* The field marks the chosen wording, unless there's a mistake to point at. */
.is-broken :global(.marked) {
  background: var(--destructive-soft);
  text-decoration: underline wavy var(--destructive);
}

/* The English is the shorter, and has to leave the first finding in sight. */
.english-editor { --field-min-height: 3.5rem; --field-max-height: 11rem }

/* The field marks the chosen wording, unless there's a mistake to point at. */
.is-broken :global(.marked) {
  background: var(--destructive-soft);
  text-decoration: underline wavy var(--destructive);
}

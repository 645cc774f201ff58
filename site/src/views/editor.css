.editor { --code-min-height: 12rem; --code-max-height: 27rem }

.editor > :global(div) { --radius: 4px; border-radius: 4px }

/* The field marks the chosen wording, unless there's a mistake to point at. */
.is-broken :global([class*="mark"]) {
  background: var(--destructive-soft);
  text-decoration: underline wavy var(--destructive);
}

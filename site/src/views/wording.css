.wording { font-family: var(--arabic); overflow-wrap: anywhere }

.english { overflow-wrap: anywhere }

.count { color: var(--primary-text) }

.slot, .fault {
  padding: 0.05em 0.3em;
  border-radius: 0.35em;
  font: 0.72em var(--mono);
  vertical-align: 0.1em;
  white-space: nowrap;
}

.slot { background: var(--secondary); color: var(--muted-foreground) }

/* As a box of its own, a sample can't reorder the sentence even if it holds direction controls. */
.sample {
  display: inline-block;
  max-width: 100%;
  padding: 0 0.2em;
  font: inherit;
  text-align: start;
  vertical-align: baseline;
  white-space: break-spaces;
}

.fault { background: var(--destructive-soft); color: var(--destructive) }

.markup > bdi {
  display: inline-block;
  max-width: 100%;
  color: var(--muted-foreground);
  font: 0.72em var(--mono);
}

.markup .slot { font-size: 1em }

/* An Arabic letter mark on each side keeps a tag in its place between Latin words or digits too. */
[dir="rtl"] > .markup::before, [dir="rtl"] > .markup::after { content: "\61c" }

.key {
  padding: 0.1rem 0.5rem;
  border: 1px solid transparent;
  border-radius: 1rem;
  background: var(--fill);
  color: var(--ink);
  font: 600 0.78rem/1.2 var(--mono);
  white-space: nowrap;
}

.key[data-standing="stranded"] { background: var(--destructive-soft); color: var(--destructive) }

.key[data-standing="falls_back"] {
  border: var(--dashes);
  background: var(--stripes);
}

.key[data-standing="dead"] {
  border-color: var(--border);
  background: none;
  color: var(--muted-foreground);
  text-decoration: line-through;
}

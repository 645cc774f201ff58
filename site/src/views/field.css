.field { max-height: var(--field-max-height, 27rem); overflow: hidden auto; border: 1px solid var(--border); border-radius: 4px }

.field:focus-within { outline: 1px solid var(--primary); outline-offset: -1px }

.layers { --gutter: calc(var(--digits) * 1ch + 28px); position: relative }

/* The rows and the textarea over them have to agree on all that decides where a line breaks. */
.source-lines, .field .layers .typing :global(textarea) {
  box-sizing: border-box;
  min-width: 0;
  min-height: var(--field-min-height, 12rem);
  padding: 8px 12px 8px var(--gutter);
  font: 13px/20px var(--mono);
  font-variant-ligatures: none;
  tab-size: 4;
  white-space: pre-wrap;
  overflow-wrap: break-word;
}

.source-line { min-height: 1lh }

.source-line::before {
  content: attr(data-line);
  position: absolute;
  right: calc(100% - var(--gutter) + 16px);
  color: var(--muted-foreground);
}

.marked { padding: 0; border-radius: 2px; background: var(--warning-soft); color: inherit }

@media (forced-colors: active) {
  .marked { forced-color-adjust: none; background: Mark; color: MarkText }
}

/* Of the code field, only its textarea is laid out. */
.typing :global(div) { display: contents }

.typing :global(code) { display: none }

.field .typing :global(textarea:focus) { box-shadow: none }

/* The look gives selected letters the color that goes on this ground, and the code field's is paler. */
.field .typing :global(textarea::selection) { background: var(--primary); color: var(--primary-foreground) }

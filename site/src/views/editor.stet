// The message's source, and the field that it's pasted into.
import extra/code_view { CodeField, Mark }
import ../examples
import ../rules/source_spans { by_line }
import ../session

pub var source: Text = examples.first

live marks = session.spans
  .flat_map(span => by_line(@source, span))
  .map(it => Mark { line: it.line, start: it.start, end: it.end })

pub fn put_caret_at(offset: Size) {
  Window.focus("source")
  Window.place_caret("source", @source[..offset])
}

pub view Editor() {
  <section
    class="panel editor"
    class.is-broken={session.outcome is :unreadable(_)}
    aria-labelledby="editor-title"
  >
    <header><h2 id="editor-title">"Message"</h2></header>
    <CodeField
      id="source"
      aria-label="Message source"
      placeholder="Paste a message here"
      value={edit @source}
      marks={@marks}
    />
  </section>
}

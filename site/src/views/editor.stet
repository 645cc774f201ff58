// The message's source, and the field that it's pasted into.
import icons { Icon }
import storage
import extra/code_view { CodeField, Mark }
import extra/undo
import ../examples
import ../rules/rewriting
import ../rules/source_spans { by_line }
import ../session

live saved = storage.slot<Text>("message", examples.all[0].source)

pub var source: Text = @saved.value

// Looking at an example doesn't replace the message that she'll find on coming back.
task save {
  restart on @source

  if not examples.is_example(@source) { @saved.set(@source) }
}

var history = undo.History<Text>.new(max_steps: 100)

// The source as the history last saw it. All the typing since then counts as one step.
var settled: Text = @source

live has_typed = @source != @settled

live tidied = if session.outcome is :reviewed(it) { rewriting.tidy(it.message) } else { @source }

live marks = session.spans
  .flat_map(span => by_line(@source, span))
  .map(it => Mark { line: it.line, start: it.start, end: it.end })

fn settle() {
  if @source != @settled { @history.record(@settled) }
  @settled = @source
}

// Swaps in another source, as a step that can be undone.
pub fn rewrite(text: Str) {
  settle()
  @source = text
  settle()
}

fn step_back() {
  settle()
  @history.undo(edit @source)
  @settled = @source
}

fn step_forward() {
  settle()
  @history.redo(edit @source)
  @settled = @source
}

pub fn put_caret_at(offset: Size) {
  Window.focus("source")
  Window.place_caret("source", @source[..offset])
}

pub view Editor() {
  <section
    class="panel editor"
    class.is-broken={session.outcome is :unreadable(_)}
    aria-labelledby="editor-title"
  >
    <header>
      <h2 id="editor-title">"Message"</h2>
      <button
        class="ghost icon small"
        aria-label="Undo"
        data-tip="Undo"
        disabled={not (@has_typed or @history.can_undo())}
        on.click={step_back()}
      >
        <Icon name={icons.undo_2}/>
      </button>
      <button
        class="ghost icon small"
        aria-label="Redo"
        data-tip="Redo"
        disabled={@has_typed or not @history.can_redo()}
        on.click={step_forward()}
      >
        <Icon name={icons.redo_2}/>
      </button>
      <button
        class="small"
        data-tip="Put each branch on its own line"
        disabled={@tidied == @source}
        on.click={rewrite(@tidied)}
      >
        <Icon name={icons.list_tree}/>
        "Tidy"
      </button>
    </header>
    <CodeField
      id="source"
      aria-label="Message source"
      placeholder="Paste a message here"
      value={edit @source}
      marks={@marks}
    />
  </section>
}

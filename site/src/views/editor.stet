// The message's source, and the field that it's pasted into.
import icons { Icon }
import json { Json }
import storage
import extra/undo
import ../examples
import ../rules/rewriting
import ../session
import ./field { SourceField }

// The last message that she wrote in any tab, which a new visit starts with.
live saved = storage.slot<Text>("message", examples.all[0].source)

// This tab's own message, which a reload brings back whatever other tabs have saved.
live in_tab = storage.slot<Text>("tab_message", "", area: :session)

// The messages that links have brought to this tab.
data Received { messages: List<Text> = [] }
Received is Json

live received = storage.slot("received", Received {}, area: :session)

pub var source: Text = @in_tab.found else @saved.value

// Looking at an example or a link doesn't replace the message that she'll find on coming back.
task save {
  restart on @source

  if @in_tab.found is none { @in_tab.set(@source) }
  if @source == @in_tab.value or examples.is_example(@source) { return }
  @in_tab.set(@source)
  if not @received.value.messages.has(@source) { @saved.set(@source) }
}

var history = undo.History<Text>.new(max_steps: 100)

// The source as the history last saw it. The typing since then counts as one step.
var settled: Text = @source

// The source before its latest change.
var previous: Text = @source

live has_typed = @source != @settled

// Typing that erases more than a character starts a new step, so that Undo can bring that back.
task watch_typing {
  restart on @source

  if @has_typed and @previous != @settled and erased(@previous, @source).char_count() > 1 {
    @history.record(@settled)
    @settled = @previous
  }

  @previous = @source
}

fn erased(before: Str, after: Str) -> Str {
  start = before.common_prefix(after).size
  rest = before[start..]
  rest[..rest.size - rest.common_suffix(after[start..]).size]
}

live tidied = if session.outcome is :reviewed(it) { rewriting.tidy(it.message) } else { @source }

fn settle() {
  if @source != @settled { @history.record(@settled) }
  @settled = @source
}

// Swaps in another source, as a step that can be undone.
pub fn rewrite(text: Str) {
  settle()
  @source = text
  settle()
}

// Swaps in someone else's message, which isn't hers until she changes it.
pub fn receive(text: Str) {
  @received.change(it => it.messages.push(text))
  rewrite(text)
}

fn step_back() {
  settle()
  @history.undo(edit @source)
  @settled = @source
}

fn step_forward() {
  settle()
  @history.redo(edit @source)
  @settled = @source
}

pub fn put_caret_at(offset: Size) {
  // Taking the focus is what scrolls to the caret, so that comes second.
  Window.place_caret("source", @source[..offset])
  await next_draw()
  Window.focus("source")
}

pub view Editor() {
  <section
    class="panel editor"
    class.is-broken={session.outcome is :unreadable(_)}
    aria-labelledby="editor-title"
  >
    <header>
      <h2 id="editor-title">"Message"</h2>
      <button
        class="ghost icon small"
        aria-label="Undo"
        data-tip="Undo"
        disabled={not (@has_typed or @history.can_undo())}
        on.click={step_back()}
      >
        <Icon name={icons.undo_2}/>
      </button>
      <button
        class="ghost icon small"
        aria-label="Redo"
        data-tip="Redo"
        disabled={@has_typed or not @history.can_redo()}
        on.click={step_forward()}
      >
        <Icon name={icons.redo_2}/>
      </button>
      <button
        class="small"
        data-tip="Put each branch on its own line"
        disabled={@tidied == @source}
        on.click={rewrite(@tidied)}
      >
        <Icon name={icons.list_tree}/>
        "Tidy"
      </button>
    </header>
    <SourceField value={edit @source} spans={session.spans}/>
  </section>
}

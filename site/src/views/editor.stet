// The sources of the message and its English, and the fields that they're pasted into.
import icons { Icon }
import json { Json }
import storage
import extra/undo
import ../examples
import ../rules/plurals { Language }
import ../rules/rewriting
import ../session
import ../sources { Sources, from_saved, to_saved }
import ./field { SourceField, field_id, has_focus }

// The last pair that she wrote in any tab, which a new visit starts with.
live saved =
  storage.slot("message", examples.all[0].sources, from_text: from_saved, to_text: to_saved)

// This tab's own pair, which a reload brings back whatever other tabs have saved.
live in_tab = storage.slot(
  "tab_message",
  Sources { arabic: "" },
  from_text: from_saved,
  to_text: to_saved,
  area: :session,
)

// What links have brought to this tab. `messages` has those from before there was any English.
data Received { messages: List<Text> = [], pairs: List<Sources> = [] }
Received is Json

fn Received.has(self, sources: Sources) -> Bool {
  @pairs.has(sources) or (sources.english.is_empty() and @messages.has(sources.arabic))
}

live received = storage.slot("received", Received {}, area: :session)

pub var pair: Sources = @in_tab.found else @saved.value

// Looking at an example or a link doesn't replace the message that she'll find on coming back.
task save {
  restart on @pair

  if @in_tab.found is none { @in_tab.set(@pair) }
  if not examples.is_example(@pair) { keep() }
}

fn keep() {
  if @pair == @in_tab.value { return }
  @in_tab.set(@pair)
  if not @received.value.has(@pair) { @saved.set(@pair) }
}

// Clearing the English can leave just an example's text, and that isn't a mere look at one.
fn keep_english(before: Sources) {
  if before.arabic == @pair.arabic and before.english != @pair.english and is_editing(:english) {
    keep()
  }
}

fn is_editing(language: Language) -> Bool { has_focus("#{field_id(language)}") }

var history = undo.History<Sources>.new(max_steps: 100)

// The pair as the history last saw it. The typing since then counts as one step.
var settled: Sources = @pair

// The pair before the edit that she's making, and whether that edit replaces all of its text.
var previous: Sources = @pair
var replaces_all = false

live has_typed = @pair != @settled

// The browser's own undo knows nothing of what the page writes, and would join old text onto it. So
// it's refused, and taken back if the browser goes ahead anyway.
fn before_edit(event: TextEvent, text: Str) {
  if event.input_type.starts_with("history") { event.prevent_default() }
  @replaces_all = not text.is_empty() and event.selection == (0, text.size)
}

// A paste is a step of its own, and so is deleting a selection that's the whole text.
fn after_edit(event: TextEvent) {
  if event.input_type.starts_with("history") {
    @pair = @previous
    return
  }

  is_own_step = event.input_type == "insertFromPaste"
    or (@replaces_all and event.input_type.starts_with("delete"))
  if is_own_step
      or @replaces_all
      or starts_step(@settled.arabic, @previous.arabic, @pair.arabic)
      or starts_step(@settled.english, @previous.english, @pair.english) {
    settle(@previous)
  }

  if is_own_step {
    @history.record(@previous)
    @settled = @pair
  }

  keep_english(@previous)
  @previous = @pair
  @replaces_all = false
}

// Typing that erases more than a character starts a new step, so that Undo can bring that back. So
// does typing in the editor that this step hasn't touched.
fn starts_step(at_start: Str, before: Str, after: Str) -> Bool {
  erased(before, after).char_count() > 1 or (before == at_start and after != before)
}

fn erased(before: Str, after: Str) -> Str {
  start = before.common_prefix(after).size
  rest = before[start..]
  rest[..rest.size - rest.common_suffix(after[start..]).size]
}

live tidied = if session.outcome is :reviewed(it) {
  rewriting.tidy(it.message)
} else {
  @pair.arabic
}

// Ends the step that led to this pair.
fn settle(reached: Sources) {
  if reached != @settled { @history.record(@settled) }
  @settled = reached
}

// Swaps in another pair, as a step that can be undone.
pub fn swap_in(sources: Sources) {
  settle(@pair)
  settle(sources)
  show_settled()
}

fn show_settled() {
  @pair = @settled
  @previous = @settled
}

pub fn rewrite(arabic: Str) { swap_in(Sources { ..@pair, arabic }) }

// Swaps in someone else's pair, which isn't hers until she changes it.
pub fn receive(sources: Sources) {
  @received.change(it => it.pairs.push(sources))
  swap_in(sources)
}

pub type Direction = undo | redo

pub fn take_step(direction: Direction) {
  before = @pair
  settle(before)
  match direction {
    :undo => @history.undo(edit @settled)
    :redo => @history.redo(edit @settled)
  }

  show_settled()
  keep_english(before)
  follow_change(:arabic, before.arabic, @pair.arabic)
  follow_change(:english, before.english, @pair.english)
}

// Writing in a field would send its caret to the end, so the one that she's using goes to the
// change.
fn follow_change(language: Language, before: Str, after: Str) {
  if before == after or not is_editing(language) { return }
  start = after.common_prefix(before).size
  Window.place_caret(field_id(language), after[..start + erased(after, before).size])
}

pub fn put_caret_at(language: Language, offset: Size) {
  source = if language == :arabic { @pair.arabic } else { @pair.english }

  // Taking the focus is what scrolls to the caret, so that comes second.
  Window.place_caret(field_id(language), source[..offset])
  await next_draw()
  Window.focus(field_id(language))
}

pub view Editor() {
  <section
    class="panel editor arabic-editor"
    class.is-broken={session.outcome is :unreadable(_)}
    aria-labelledby="editor-title"
  >
    <header>
      <h2 id="editor-title">"Message"</h2>
      <button
        class="ghost icon small"
        aria-label="Undo"
        data-tip="Undo"
        disabled={not (@has_typed or @history.can_undo())}
        on.click={take_step(:undo)}
      >
        <Icon name={icons.undo_2}/>
      </button>
      <button
        class="ghost icon small"
        aria-label="Redo"
        data-tip="Redo"
        disabled={@has_typed or not @history.can_redo()}
        on.click={take_step(:redo)}
      >
        <Icon name={icons.redo_2}/>
      </button>
      <button
        class="small"
        data-tip="Put each branch on its own line"
        disabled={@tidied == @pair.arabic}
        on.click={rewrite(@tidied)}
      >
        <Icon name={icons.list_tree}/>
        "Tidy"
      </button>
    </header>
    <SourceField
      language={:arabic}
      value={edit @pair.arabic}
      spans={session.spans}
      on.beforeinput={before_edit(event, value)}
      on.input={after_edit(event)}
    />
  </section>
}

pub view EnglishEditor() {
  <section
    class="panel editor english-editor"
    class.is-broken={session.outcome is :reviewed(it) and it.english is :refused(_)}
    aria-labelledby="english-title"
  >
    <header>
      <h2 id="english-title">"English"</h2>
      <small class="muted">"optional"</small>
    </header>
    <SourceField
      language={:english}
      value={edit @pair.english}
      spans={session.english_spans}
      on.beforeinput={before_edit(event, value)}
      on.input={after_edit(event)}
    />
  </section>
}

// Which sources come back after a reload, and on a new visit.
import json { Json }
import storage
import ./examples
import ./rules/plurals { Language }
import ./sources { Sources, from_saved, to_saved }

// The last that she wrote in any tab, which a new visit starts with.
live saved =
  storage.slot("message", examples.all[0].sources, from_text: from_saved, to_text: to_saved)

// This tab's own, which a reload brings back whatever other tabs have saved.
live in_tab = storage.slot(
  "tab_message",
  Sources { arabic: "" },
  from_text: from_saved,
  to_text: to_saved,
  area: :session,
)

// What links have brought to this tab. `messages` has those from before there was any English.
data Received { messages: List<Text> = [], sources: List<Sources> = [] }
Received is Json { sources as "pairs" }

fn Received.has(self, sources: Sources) -> Bool {
  @sources.has(sources) or (sources.english.is_empty() and @messages.has(sources.arabic))
}

live received = storage.slot("received", Received {}, area: :session)

pub fn kept() -> Sources { @in_tab.found else @saved.value }

// What a new tab starts with is its own, even if she never changes it.
task start_tab {
  if @in_tab.found is none { @in_tab.set(@saved.value) }
}

// A link's sources are someone else's, so they're kept for a reload and not for a new visit.
pub fn note_link(sources: Sources) { @received.change(it => it.sources.push(sources)) }

// `editor` is the one that she made the change in, if any.
pub fn keep_change(before: Sources, after: Sources, editor: Language?) {
  if after == before or after == @in_tab.value or is_mere_look(before, after, editor) { return }
  @in_tab.set(after)
  if not @received.value.has(after) { @saved.set(after) }
}

// Looking at an example doesn't replace what she'll find on coming back. But clearing the English
// can leave just an example's text, and that's her own work.
fn is_mere_look(before: Sources, after: Sources, editor: Language?) -> Bool {
  examples.is_example(after) and not (editor == :english and after.arabic == before.arabic)
}

// The text of both editors, which is kept, sent and undone as one.
import json { Json }
import ./rules/plurals { Language }

pub data Sources { arabic: Text, english: Text = "" }
pub Sources is Json

pub fn Sources.text_in(self, language: Language) -> Str {
  if language == :arabic { @arabic } else { @english }
}

pub fn Sources.with_text(self, language: Language, text: Str) -> Sources {
  match language {
    :arabic => Sources { ..self, arabic: text }
    :english => Sources { ..self, english: text }
  }
}

// Arabic alone is saved as a plain string, as it was before there was any English.
pub fn to_saved(sources: Sources) -> Text {
  if sources.english.is_empty() { json.encode(sources.arabic) } else { json.encode(sources) }
}

pub fn from_saved(text: Str) -> Sources? {
  if json.try_decode<Text>(text) is some(arabic) { return Sources { arabic } }
  json.try_decode<Sources>(text)
}

// Everything after the first prefix is the Arabic, whatever it holds, so a link with English needs
// another.
const arabic_prefix = "message="
pub const both_prefix = "pair="

// What a link has after its #.
pub fn to_fragment(sources: Sources) -> Text {
  if sources.english.is_empty() { return "{arabic_prefix}{sources.arabic.percent_encode()}" }
  "{both_prefix}{json.encode(sources).percent_encode()}"
}

// Reads a fragment whose percent escapes have been decoded.
pub fn from_fragment(fragment: Str) -> Sources? {
  if fragment.strip_prefix(arabic_prefix) is some(arabic) { return Sources { arabic } }
  json.try_decode<Sources>(try fragment.strip_prefix(both_prefix))
}

expect from_saved(`"ع"`) == Sources { arabic: "ع" }
expect from_fragment(`message=a&pair={}`) == Sources { arabic: `a&pair={}` }

test "any sources come back whole from storage and from a link" (sources: Sources) {
  expect from_saved(to_saved(sources)) == sources
  expect to_fragment(sources).percent_decode() is some(it) and from_fragment(it) == sources
}

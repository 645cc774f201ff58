// Text that the reviewer types to stand in for a placeholder. It's only looked up as a sentence is
// drawn, so no review ever holds any.
import unicode
import ./message { BranchId, Message, Part }
import ./reading { Values, piece_for }
import ./review { Review }

pub type SampleTexts { by_name: Map<Text, Text> = Map() }

pub fn SampleTexts.new() -> SampleTexts {
  claim every name: Text { result.typed(name).is_empty() }

  SampleTexts {}
}

// What's in a name's field.
pub fn SampleTexts.typed(self, name: Str) -> Str { @by_name.get(name) else "" }

pub fn SampleTexts.set(edit self, name: Str, text: Str) {
  claim @typed(name) == text
  claim every other: Text { other == name or @typed(other) == old @typed(other) }

  @by_name[name] = text
}

// What's drawn in place of a name in braces in this message, if anything is.
pub fn SampleTexts.shown(self, message: Message, name: Str) -> Str? {
  claim if result is some(text) { text == @typed(name) }
  claim (result is none)
    == (looks_blank(@typed(name))
      or any choice in message.all_choices() { choice.variable == name })

  // The harm to rule out is a sample that lingers once its field has been cleared.
  claim if @typed(name).is_empty() { result is none }

  if looks_blank(@typed(name)) or is_variable(message, name) { none } else { @typed(name) }
}

// A variable's value picks the row, so any other text for it would stand in rows that it doesn't
// select.
fn is_variable(message: Message, name: Str) -> Bool {
  message.choices.any(it => it.variable == name) or message.partners.any(it => it.variable == name)
}

// Pasted Arabic often brings direction marks, which stay behind when its letters are erased.
fn looks_blank(text: Str) -> Bool {
  text.chars.all(c => c.is_space() or unicode.is_default_ignorable(c))
}

// The names that some sentence draws in braces and neither message chooses on, in the order that
// they're written, the Arabic's first.
pub fn names_to_sample(review: Review) -> List<Text> {
  claim every choice in review.message.all_choices() { not result.has(choice.variable) }

  // Any values will do, since they all give numbers to the same variables.
  values = review.unfolding.sentences[0].example
  var names = Set<Text>()
  reached = Set.of(review.unfolding.steps().filter_map(step => step.branch()))
  add_names(edit names, review.message, review.message.parts, reached, values)
  if review.english is :compared(comparison) {
    english = comparison.english
    branches = comparison.pairings.flat_map(row => row.flat_map(it => it.english.branches()))
    add_names(edit names, english, english.parts, Set.of(branches), values)
  }

  names.keys().filter(name => not is_variable(review.message, name))
}

fn add_names(
  edit names: Set<Text>,
  message: Message,
  parts: [Part],
  reached: Set<BranchId>,
  values: Values,
) {
  for part in parts {
    :choice(position) = part else {
      if piece_for(message, part, values) is :slot(name) { names.add(name) }
      continue
    }

    for at, branch in message.choices[position].branches {
      if reached.has(BranchId { choice: position, branch: at }) {
        add_names(edit names, message, branch.parts, reached, values)
      }
    }
  }
}

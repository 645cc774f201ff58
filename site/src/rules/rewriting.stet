// Changes to a message's source that leave all of its sentences as they were.
import ./choosing { Key, other }
import ./message { Choice, Message, Part, Span }

const indent = "  "

// Puts each branch on a line of its own. Only the spaces that ICU ignores are touched.
pub fn tidy(message: Message) -> Text {
  tidy_wording(message, message.parts, Span { start: 0, end: message.source.size }, 0)
}

fn tidy_wording(message: Message, parts: [Part], span: Span, depth: Size) -> Text {
  var text = "", copied_to = span.start
  for part in parts {
    :choice(position) = part else continue
    choice = message.choices[position]
    text.add(message.source[copied_to..choice.span.start])
    text.add(tidy_choice(message, choice, depth))
    copied_to = choice.span.end
  }

  text + message.source[copied_to..span.end]
}

fn tidy_choice(message: Message, choice: Choice, depth: Size) -> Text {
  var text = "\{{choice.variable}, {choice.rule.kind.keyword},"
  if choice.rule.offset > 0 { text.add(" offset:{choice.rule.offset}") }
  for at, branch in choice.branches {
    wording = tidy_wording(message, branch.parts, branch.wording, depth + 1)
    text.add("\n{indent.repeat(depth + 1)}{choice.rule.keys[at].label()} \{{wording}}")
  }

  "{text}\n{indent.repeat(depth)}}"
}

// Gives a choice a branch for each key, with a copy of the wording of its `other` to start from.
// The keys have to be in the order of their ranks.
pub fn add_branches(message: Message, position: Size, keys: [Key]) -> Text {
  choice = message.choices[position]
  original =
    choice.rule.keys.find(other) else panic("only a choice that has other can be filled in")
  wording = message.text_of(choice.branches[original].wording)
  var text = "", copied_to: Size = 0
  for key in keys {
    follower = choice.rule.keys.find_where(it => it.rank() > key.rank()) else original
    at = choice.branches[follower].span.start
    text.add(message.source[copied_to..at])
    text.add("{key.label()} \{{wording}}{separator_before(message.source[..at])}")
    copied_to = at
  }

  text + message.source[copied_to..]
}

// A branch that begins its line keeps a line to itself, with the same indent.
fn separator_before(text: Str) -> Text {
  if text.cut_last('\n') is (_, some(line)) and line.is_blank() { "\n{line}" } else { " " }
}

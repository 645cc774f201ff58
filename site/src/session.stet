// What follows from the messages in the editors, and from the values that the reviewer is trying.
import ./editing
import ./rules/choosing { Value }
import ./rules/message { BranchId, Span }
import ./rules/reading { Reading, Values, follow }
import ./rules/review { review }
import ./rules/source_spans { spans_of }
import ./rules/spots { Target }
import ./rules/trial

var picked = Values()

// Unreachable wording that's being looked at. Its id means nothing once the source has changed, so
// it's kept with the source that it was chosen in.
var pinned: (Text, BranchId)? = none

// Counts the times that she has asked to be taken to a row of the tree.
pub var visits = 0

pub live outcome = review(editing.sources.arabic, english: editing.sources.english)

pub live values = if @outcome is :reviewed(it) {
  trial.values_for(it.message, @picked)
} else {
  Values()
}

pub live reading = if @outcome is :reviewed(it) { follow(it.message, @values) } else { Reading {} }

pub live english_reading: Reading? = if @outcome is :reviewed(it)
    and it.english_message() is some(english) {
  follow(english, @values)
} else {
  none
}

pub live dead_branch: BranchId? = if @pinned is some((source, id))
    and source == editing.sources.arabic {
  id
} else {
  none
}

// The parts of each source that its editor marks.
pub live spans: List<Span> = match @outcome {
  :unreadable(mistake) => [mistake.span]
  :reviewed(it) if @dead_branch is some(id) => [it.message.branch(id).span]
  :reviewed(it) => spans_of(it.message, @reading)
  :blank | :too_tangled => []
}

pub live english_spans: List<Span> = match @outcome {
  :reviewed(it) if it.english is :refused(refusal) and refusal.span is some(span) => [span]
  :reviewed(it)
    if it.english_message() is some(english)
      and @english_reading is some(followed)
      and @dead_branch is none => spans_of(english, followed)
  else => []
}

pub fn pick(variable: Str, value: Value) {
  @picked[variable] = value
  @pinned = none
}

pub fn go_to(target: Target) {
  match target {
    :dead(id) => @pinned = (editing.sources.arabic, id)
    :sentence(example) => for name, value in example { pick(name, value) }
  }
}

pub fn visit(target: Target) {
  go_to(target)
  @visits += 1
}

// Text that the reviewer types to stand in for a placeholder. It's only looked up as a sentence is
// drawn, so no review ever holds any.
import ./message { BranchId, Message, Part }
import ./reading { Values, piece_for }
import ./review { Review }

// The names that some sentence draws in braces, in the order that they're written, the Arabic's
// first.
pub fn names_in_braces(review: Review) -> List<Text> {
  // Any values will do, since they all give numbers to the same variables.
  values = review.unfolding.sentences[0].example
  var names = Set<Text>()
  reached = Set.of(review.unfolding.steps().filter_map(step => step.branch()))
  add_names(edit names, review.message, review.message.parts, reached, values)
  if review.english is :compared(comparison) {
    english = comparison.english
    branches = comparison.pairings.flat_map(row => row.flat_map(it => it.english.branches()))
    add_names(edit names, english, english.parts, Set.of(branches), values)
  }

  names.keys()
}

fn add_names(
  edit names: Set<Text>,
  message: Message,
  parts: [Part],
  reached: Set<BranchId>,
  values: Values,
) {
  for part in parts {
    :choice(position) = part else {
      if piece_for(message, part, values) is :slot(name) { names.add(name) }
      continue
    }

    for at, branch in message.choices[position].branches {
      if reached.has(BranchId { choice: position, branch: at }) {
        add_names(edit names, message, branch.parts, reached, values)
      }
    }
  }
}

// The places that a finding points at, and their names.
import ./choosing { Key }
import ./message { BranchId, Choice, Message }
import ./reading { Values }
import ./unfolding { Sentence, path_of }

// Something in the tree to look at: the sentence that some values make, or wording that none reach.
pub type Target = sentence(Values) | dead(BranchId)

// Where a click on a finding's place leads. A mistake in the English has an offset, and no row.
pub type Destination = row(Target) | english_source(Size)

pub data Spot { label: Text, destination: Destination }

// Points at the highest branches below which every sentence is one of the odd ones. A branch that
// the tree repeats is pointed at once. A sentence is shown by its own example, unless `examples`
// has other values for it.
pub fn spots_for(
  message: Message,
  sentences: [Sentence],
  odd: [Size],
  examples: Map<Size, Values> = Map(),
) -> List<Spot> {
  mixed = paths_to_others(sentences, Set.of(odd))
  var spots = Map<(Size, Key), Spot>()
  for at in odd {
    steps = sentences[at].reading.steps
    example = examples.get(at) else sentences[at].example
    if steps.is_empty() {
      return [Spot { label: "the sentence", destination: :row(:sentence(example)) }]
    }

    var depth: Size = 1
    while depth < steps.size and mixed.has(path_of(steps[..depth])) { depth += 1 }
    (choice, key) = (steps[depth - 1].choice, steps[depth - 1].route.wanted)
    if spots.has((choice, key)) { continue }
    spots[(choice, key)] = Spot {
      label: trail_to(message, choice, key),
      destination: :row(:sentence(example)),
    }
  }

  spots.values()
}

// Every place in the tree that has a sentence below it which isn't odd.
fn paths_to_others(sentences: [Sentence], odd: Set<Size>) -> Set<Text> {
  var paths = Set<Text>()
  for at, sentence in sentences {
    if odd.has(at) { continue }
    steps = sentence.reading.steps
    for depth in 1..=steps.size { paths.add(path_of(steps[..depth])) }
  }

  paths
}

// Names a choice by the branches around it and its variable, as in "female › count".
pub fn name_of(message: Message, choice: Choice) -> Text {
  trail(message, choice.parent, choice.variable)
}

// Names one way out of a choice, as in "female › few". The variable is added if another choice
// stands beside this one.
pub fn trail_to(message: Message, position: Size, key: Key) -> Text {
  choice = message.choices[position]
  has_neighbor = message.choices.count(it => it.parent == choice.parent) > 1
  trail(
    message,
    choice.parent,
    if has_neighbor { "{choice.variable}: {key.label()}" } else { key.label() },
  )
}

fn trail(message: Message, parent: BranchId?, last: Text) -> Text {
  (message.keys_to(parent).map(key => key.label()) + [last]).join(" › ")
}

// The rows of the tree, as they're drawn.
import ./choosing { Key, Route }
import ./listing { Listing, list_represented }
import ./message { BranchId, Message }
import ./pairing { Pairing }
import ./reading { Piece, Reading, Step, Values }
import ./representatives { horizon_of }
import ./review { Review }
import ./spots { Target }
import ./unfolding { Limb, Sentence, fits, is_true_limb, path_of }

pub type Standing = direct | falls_back | stranded | dead

// An English sentence under an Arabic one. Its `label` names its values, unless it's the only one.
pub data Original { reading: Reading, example: Values, label: Text }

pub data Row {
  id: Text,
  parent: Text?,
  variable: Text = "",
  key: Key? = none,
  standing: Standing = :direct,
  // Which values come this way, or why none do.
  reach: Text = "",
  // A row has wording unless it divides further.
  wording: List<Piece>? = none,
  originals: List<Original> = [],
  tags: List<Text> = [],
  target: Target? = none,
  is_last: Bool = false,
}

// `row_ids` says which row has the sentence at each path.
pub data Outline { rows: Map<Text, Row> = Map(), row_ids: Map<Text, Text> = Map() }

const root = "/"

pub fn standing_of(route: Route) -> Standing {
  match route.landing {
    :own(_) => :direct
    :fallback(_) => :falls_back
    :nowhere => :stranded
  }
}

pub fn key_text(key: Key, standing: Standing) -> Text {
  match standing {
    :direct | :dead => key.label()
    :falls_back => "{key.label()} → other"
    :stranded => "{key.label()} → nothing"
  }
}

// Only a step that repeats an earlier one may go without a row: it has the same variable and the
// same key, and doesn't fall back.
spec fn may_fold(message: Message, steps: [Step]) -> Bool {
  last = steps.last() else return false
  choice = message.choices.get(last.choice) else return false
  last.route.landing is :own(_) and any earlier in steps[..steps.size - 1] {
    message.choices.get(earlier.choice)?.variable == choice.variable
      and earlier.route.wanted == last.route.wanted
  }
}

spec fn Outline.draws(self, message: Message, limb: Limb) -> Bool {
  @rows.has(path_of(limb.steps)) or may_fold(message, limb.steps)
}

spec fn Outline.has_true_ids(self) -> Bool {
  every id, row in @rows { row.id == id }
}

spec fn Outline.extends(self, before: Outline) -> Bool {
  (every id, _ in before.rows { @rows.has(id) }) and if before.has_true_ids() { @has_true_ids() }
}

pub fn outline_of(review: Review) -> Outline {
  claim every limb in review.unfolding.limbs { result.draws(review.message, limb) }

  var outline = Outline {}
  var fork_sizes = Map<Text, Int>()
  for limb in review.unfolding.limbs { fork_sizes.get_or_insert(fork_of(limb), 0) += 1 }
  for limb in review.unfolding.limbs {
    outline.add_limb(review, limb, fork_sizes[fork_of(limb)] == 1)
  }

  outline.fill_in(review)
  outline.put_in_order()
  outline
}

// Gives the rows their sentences, and the tags of the findings.
fn Outline.fill_in(edit self, review: Review) {
  claim @extends(old self)

  for at, sentence in review.unfolding.sentences {
    @add_sentence(sentence, originals_of(review, at))
  }

  for finding in review.findings {
    if finding.tag.is_empty() { continue }
    for path in finding.paths { @rows[@row_ids[path]].tags.push(finding.tag) }
  }
}

fn fork_of(limb: Limb) -> Text { path_of(limb.steps[..limb.steps.size - 1]) }

fn Outline.add_limb(edit self, review: Review, limb: Limb, is_only_way: Bool) {
  claim @draws(review.message, limb) and @extends(old self)

  step = limb.step()
  choice = review.message.choices[step.choice]
  path = path_of(limb.steps)
  parent = @row_ids.get(fork_of(limb))
  dead = review.dead.filter(branch => branch.id.choice == step.choice)

  // Arabic asks for the gender at every verb, and a row for each time would say nothing new.
  if is_only_way and dead.is_empty() and is_repeat(review, limb) and parent is some(id) {
    @row_ids[path] = id
    return
  }

  @rows[path] = row_of(review.message, limb, parent)
  for branch in dead {
    id = "{fork_of(limb)} #{branch.id.branch}"
    @rows[id] = Row {
      id,
      parent,
      variable: choice.variable,
      key: review.message.key(branch.id),
      standing: :dead,
      reach: "unreachable",
      wording: [:text(review.message.text_of(review.message.branch(branch.id).wording))],
      target: :dead(branch.id),
    }
  }

  @row_ids[path] = path
}

fn row_of(message: Message, limb: Limb, parent: Text?) -> Row {
  claim limb.steps.last() is some(step)
    and result.variable == message.choices[step.choice].variable
    and result.key == step.route.wanted
    and (result.standing == :falls_back) == (step.route.landing is :fallback(_))
    and (result.standing == :stranded) == (step.route.landing is :nowhere)

  step = limb.step()
  Row {
    id: path_of(limb.steps),
    parent,
    variable: message.choices[step.choice].variable,
    key: step.route.wanted,
    standing: standing_of(step.route),
    reach: reach_of(message, limb),
  }
}

// Whether an earlier step took the same key for the same variable. A fallback is never a repeat,
// since each has to be seen.
fn is_repeat(review: Review, limb: Limb) -> Bool {
  last = limb.step()
  choices = review.message.choices
  not last.route.is_missing() and limb.steps[..limb.steps.size - 1].any(step => {
    choices[step.choice].variable == choices[last.choice].variable
      and step.route.wanted == last.route.wanted
  })
}

fn reach_of(message: Message, limb: Limb) -> Text {
  if message.choices[limb.step().choice].takes_number() { return numbers_of(message, limb).text() }
  if limb.representatives.has(:unlisted) { "any other value" } else { "" }
}

// The numbers beside a row are examples too, so each of them has to take every step on the way
// there.
fn numbers_of(message: Message, limb: Limb) -> Listing {
  claim if is_true_limb(message, limb) {
    every n: Int {
      if result.shows(n) {
        n >= 0
          and fits(message, limb.steps, message.choices[limb.step().choice].variable, :number(n))
      }
    }
  }

  variable = message.choices[limb.step().choice].variable
  numbers =
    limb.representatives.filter_map(value => if value is :number(n) { some(n) } else { none })
  list_represented(horizon_of(message.rules_for(variable)), numbers)
}

fn originals_of(review: Review, sentence: Size) -> List<Original> {
  :compared(comparison) = review.english else return []
  pairings = comparison.pairings[sentence]
  pairings.map(pairing => Original {
    reading: pairing.english,
    example: pairing.example,
    label: if pairings.size == 1 { "" } else { values_text(comparison.english, pairing) },
  })
}

// The values that the English sentence depends on, as in "g = male, n = 12".
fn values_text(english: Message, pairing: Pairing) -> Text {
  var named = List<Text>()
  for name in Set.of(pairing.english.chosen_on(english)) {
    named.push("{name} = {pairing.example[name].label()}")
  }

  named.join(", ")
}

fn Outline.add_sentence(edit self, sentence: Sentence, take originals: List<Original>) {
  // A message that has no choices has no limbs either, and its one sentence is the root.
  id = @row_ids.get_or_insert(sentence.path(), root)
  edit row = @rows.get_or_insert(id, Row { id, parent: none })
  row.wording = sentence.reading.pieces
  row.originals = originals
  row.target = :sentence(sentence.example)
}

// Gives each row's children a reviewer's order, with dead wording among the rest.
fn Outline.put_in_order(edit self) {
  proved require @has_true_ids()
  claim @extends(old self)

  ordered = @rows.values().sorted_by(row => row.key?.rank() else (0, 0))
  var last_children = Map<Text?, Text>()
  for row in ordered { last_children[row.parent] = row.id }
  @rows =
    Map.of(ordered, row => (row.id, Row { ..row, is_last: last_children[row.parent] == row.id }))
}

// For each level of a row's indent, whether the tree's line there goes on below the row.
pub fn Outline.rails(self, row: Row) -> List<Bool> {
  parent = row.parent else return []
  @rails(@rows[parent]) + [not row.is_last]
}

pub fn Outline.row_for(self, reading: Reading) -> Text? { @row_ids.get(path_of(reading.steps)) }

// Dead wording is drawn wherever its choice is met, and this is the first such place.
pub fn Outline.row_for_dead(self, id: BranchId) -> Text? {
  @rows.keys().first_where(row_id => @rows[row_id].target == :dead(id))
}

// Formats a message for given values, as an app would, and records each choice that's made.
import ./choosing { Route, Value }
import ./message { BranchId, Message, Part }

pub type Values = Map<Text, Value>

pub data Step { choice: Size, route: Route }

pub type Piece =
  | text(Text)
  // `shown` is less than the variable's value if it's a # in a plural that has an offset.
  | number(variable: Text, shown: Int)
  // A placeholder that the app fills in.
  | slot(name: Text)
  | stray_sign
  // Where a choice had no branch for the value, and no `other` either.
  | gap

pub data Reading { steps: List<Step> = [], pieces: List<Piece> = [] }

pub fn value_of(values: Values, variable: Str) -> Value { values.get(variable) else :unlisted }

// Whether these values really take this step.
pub spec fn is_taken(message: Message, values: Values, step: Step) -> Bool {
  message.choices.get(step.choice) is some(choice)
    and choice.rule.route(value_of(values, choice.variable)) == step.route
}

pub spec fn takes_all(message: Message, values: Values, steps: [Step]) -> Bool {
  every step in steps { is_taken(message, values, step) }
}

spec fn choices_in(parts: [Part]) -> [Size] {
  parts.flat_map(part => if part is :choice(position) { [position] } else { [] })
}

// The choices that stand directly in the branch that a step enters.
spec fn opened_by(message: Message, step: Step) -> [Size] {
  choice = message.choices.get(step.choice) else return []
  (:own(at) | :fallback(at)) = step.route.landing else return []
  branch = choice.branches.get(at) else return []
  choices_in(branch.parts)
}

// The choices that are still to be made after some steps, in reading order. Each step settles the
// first of them, and puts those of its branch in its place.
pub spec fn waiting(message: Message, steps: [Step]) -> [Size] {
  last = steps.last() else return choices_in(message.parts)
  before = waiting(message, steps[..steps.size - 1])
  opened_by(message, last) + before[min(1, before.size)..]
}

// Whether each step makes the choice that's next, so that none is skipped, repeated or made up.
pub spec fn is_path(message: Message, steps: [Step]) -> Bool {
  last = steps.last() else return true
  before = steps[..steps.size - 1]
  is_path(message, before) and waiting(message, before).first() == last.choice
}

// Whether these are the steps that the values take, from the message's first choice to its last.
pub spec fn is_whole_path(message: Message, values: Values, steps: [Step]) -> Bool {
  is_path(message, steps)
    and takes_all(message, values, steps)
    and waiting(message, steps).is_empty()
}

spec fn stands_for(message: Message, part: Part, name: Str) -> Bool {
  match part {
    :placeholder(it, _) => it == name
    :count_sign(position) => message.choices.get(position) is some(it) and it.variable == name
    else => false
  }
}

spec fn is_among(message: Message, parts: [Part], name: Str) -> Bool {
  any part in parts { stands_for(message, part, name) }
}

spec fn is_in_branch(message: Message, step: Step, name: Str) -> Bool {
  choice = message.choices.get(step.choice) else return false
  (:own(at) | :fallback(at)) = step.route.landing else return false
  choice.branches.get(at) is some(branch) and is_among(message, branch.parts, name)
}

// Whether a placeholder, or a # for it, is in the wording that these steps go through.
pub spec fn is_shown(message: Message, steps: [Step], name: Str) -> Bool {
  is_among(message, message.parts, name) or any step in steps { is_in_branch(message, step, name) }
}

// Whether a reading shows just the placeholders that its steps go through.
pub spec fn shows_its_own(message: Message, reading: Reading) -> Bool {
  every name: Text {
    reading.shows(name) == is_shown(message, reading.steps, name)
  }
}

pub fn follow(message: Message, values: Values) -> Reading {
  claim is_whole_path(message, values, result.steps)
  claim shows_its_own(message, result)

  var reading = Reading {}
  reading.add(message, message.parts, values)
  reading
}

fn Reading.add(edit self, message: Message, parts: [Part], values: Values) {
  spec later = waiting(message, old @steps)[choices_in(parts).size..]
  proved require takes_all(message, values, @steps) and is_path(message, @steps)
  proved require choices_in(parts).is_prefix_of(waiting(message, @steps))
  claim takes_all(message, values, @steps) and is_path(message, @steps)
  claim waiting(message, @steps) == later
  claim (old @steps).is_prefix_of(@steps)
  claim every name: Text {
    @shows(name)
      == ((old self).shows(name)
        or is_among(message, parts, name)
        or any i in old @steps.size..@steps.size { is_in_branch(message, @steps[i], name) })
  }

  for at, part in parts {
    invariant takes_all(message, values, @steps) and is_path(message, @steps)
    invariant waiting(message, @steps) == choices_in(parts[at..]) + later
    invariant every name: Text {
      @shows(name)
        == ((old self).shows(name)
          or is_among(message, parts[..at], name)
          or any i in old @steps.size..@steps.size { is_in_branch(message, @steps[i], name) })
    }

    :choice(position) = part else {
      @pieces.push(piece_for(message, part, values))
      continue
    }

    choice = message.choices[position]
    route = choice.rule.route(value_of(values, choice.variable))
    @steps.push(Step { choice: position, route })
    if route.branch() is some(branch) {
      @add(message, choice.branches[branch].parts, values)
    } else {
      @pieces.push(:gap)
    }
  }
}

// There's only one way through a message for given values, so any path that they take is the start
// of their whole path.
pub proof fn paths_agree(message: Message, values: Values, start: [Step], whole: [Step]) {
  require is_path(message, start) and takes_all(message, values, start)
  require is_whole_path(message, values, whole)
  claim start.size <= whole.size and whole[..start.size] == start
  claim whole.get(start.size)?.choice == waiting(message, start).first()

  if start.size > 0 { paths_agree(message, values, start[..start.size - 1], whole) }
  if start.size < whole.size { starts_are_paths(message, whole, start.size + 1) }
}

pub proof fn starts_are_paths(message: Message, steps: [Step], size: Int) {
  require is_path(message, steps) and 0 <= size <= steps.size
  claim is_path(message, steps[..size])

  if size < steps.size { starts_are_paths(message, steps[..steps.size - 1], size) }
}

// Whether these values enter the branch of each step, by the same route or by another.
pub spec fn takes_branches(message: Message, values: Values, steps: [Step]) -> Bool {
  every step in steps {
    message.choices.get(step.choice) is some(choice)
      and choice.rule.route(value_of(values, choice.variable)).branch() == step.route.branch()
  }
}

// Whether two paths enter the same branches in the same order, and so have the same wording.
pub spec fn have_same_branches(a: [Step], b: [Step]) -> Bool {
  a.size == b.size and every at in 0..a.size {
    a[at].choice == b[at].choice and a[at].route.branch() == b[at].route.branch()
  }
}

// Values that take the branches of a path begin their own path with them.
pub proof fn branches_agree(message: Message, values: Values, start: [Step], whole: [Step]) {
  require is_path(message, start) and takes_branches(message, values, start)
  require is_whole_path(message, values, whole)
  claim start.size <= whole.size and have_same_branches(start, whole[..start.size])
  claim waiting(message, whole[..start.size]) == waiting(message, start)
  claim if waiting(message, start).is_empty() { have_same_branches(start, whole) }

  if start.size > 0 {
    branches_agree(message, values, start[..start.size - 1], whole)
    starts_are_paths(message, whole, start.size)
  }

  if start.size < whole.size { starts_are_paths(message, whole, start.size + 1) }
}

pub proof fn same_branches_show_alike(message: Message, a: [Step], b: [Step], name: Text) {
  claim if have_same_branches(a, b) { is_shown(message, a, name) == is_shown(message, b, name) }
}

pub fn piece_for(message: Message, part: Part, values: Values) -> Piece {
  match part {
    :text(text) => :text(text)
    :stray_sign => :stray_sign
    :placeholder(name, true) if value_of(values, name) is :number(count) => :number(name, count)
    :placeholder(name, _) => :slot(name)
    :count_sign(position) => {
      choice = message.choices[position]
      :number(count) = value_of(values, choice.variable) else return :slot(choice.variable)
      :number(choice.variable, count - choice.rule.offset)
    }
    :choice(_) => panic("a choice is followed, and never shown")
  }
}

pub spec fn enters(step: Step, id: BranchId) -> Bool {
  step.choice == id.choice
    and (step.route.landing == :own(id.branch) or step.route.landing == :fallback(id.branch))
}

pub fn Step.branch(self) -> BranchId? {
  claim every id: BranchId { (result == id) == enters(self, id) }

  BranchId { choice: @choice, branch: try @route.branch() }
}

pub fn Reading.branches(self) -> List<BranchId> { @steps.filter_map(step => step.branch()) }

// The variable of each step.
pub fn Reading.chosen_on(self, message: Message) -> List<Text> {
  @steps.map(step => message.choices[step.choice].variable)
}

pub spec fn is_chosen_on(message: Message, steps: [Step], name: Str) -> Bool {
  any step in steps { message.choices.get(step.choice)?.variable == name }
}

pub fn Reading.chooses_on(self, message: Message, name: Str) -> Bool {
  claim result == is_chosen_on(message, @steps, name)

  @steps.any(step => message.choices[step.choice].variable == name)
}

// The placeholders that the sentence shows. A # counts as its plural's variable.
pub fn Reading.placeholders(self) -> List<Text> {
  @pieces.filter_map(piece => match piece {
    :number(name, _) | :slot(name) => some(name)
    else => none
  })
}

pub fn Reading.has_gap(self) -> Bool { @steps.any(step => step.route.landing == :nowhere) }

pub fn Reading.shows(self, name: Str) -> Bool {
  @pieces.any(piece => piece is :number(it, _) | :slot(it) and it == name)
}

// A sentence with a gap has a worse fault, and what it would have shown is unknown.
pub fn Reading.lacks(self, name: Str) -> Bool { not @shows(name) and not @has_gap() }

// Unfolds a message into every sentence that it can make. Each sentence is made by formatting the
// message with its own example, so an example can't belong to a different sentence than it shows.
import ./choosing { Key, Route, Rule, Value }
import ./message { Message }
import ./reading {
  Reading, Step, Values, follow, is_path, is_whole_path, paths_agree, shows_its_own, takes_all,
  value_of,
}
import ./representatives { is_below_offset, is_possible, representatives_of, stand_for }

part unfolding_proofs

// Choices that stand side by side multiply, so a short message can have millions of sentences.
pub const max_limbs = 5000
pub const max_steps = 100

pub type TooTangled {}

// One way out of one choice, after the steps that led to that choice. `representatives` are the
// values of the choice's variable that take all of those steps.
pub data Limb { steps: List<Step>, representatives: List<Value>, example: Values }

// `varying` names the variables that more than one value brings here.
pub data Sentence { reading: Reading, example: Values, varying: List<Text> }

// Each limb comes before those that grow from it.
pub data Unfolding { limbs: List<Limb> = [], sentences: List<Sentence> = [] }

// For each variable, the representatives that are still possible.
pub type Reaches = Map<Text, List<Value>>

data Share { route: Route, representatives: List<Value> }

pub spec fn are_possible(message: Message, values: Values) -> Bool {
  every choice in message.all_choices() {
    is_possible(message, choice.variable, value_of(values, choice.variable))
  }
}

// Whether a value takes each of the steps that depend on its variable.
pub spec fn fits(message: Message, steps: [Step], variable: Str, value: Value) -> Bool {
  every step in steps {
    message.choices.get(step.choice) is some(choice)
      and (choice.variable != variable or choice.rule.route(value) == step.route)
  }
}

// Whether the representatives all come this way, and stand for every value that does.
pub spec fn is_reach(
  message: Message,
  steps: [Step],
  variable: Str,
  representatives: [Value],
) -> Bool {
  (every it in representatives {
    is_possible(message, variable, it) and fits(message, steps, variable, it)
  })
    and (every value: Value {
      if is_possible(message, variable, value) and fits(message, steps, variable, value) {
        stand_for(message, variable, representatives, value)
          and (representatives.has(value) or not is_below_offset(message, variable, value))
      }
    })
}

pub spec fn is_true_limb(message: Message, limb: Limb) -> Bool {
  limb.steps.last() is some(last)
    and message.choices.get(last.choice) is some(choice)
    and is_path(message, limb.steps)
    and are_possible(message, limb.example)
    and takes_all(message, limb.example, limb.steps)
    and is_reach(message, limb.steps, choice.variable, limb.representatives)
}

// Whether there's a limb for each step on the way.
pub spec fn has_limbs(limbs: [Limb], steps: [Step]) -> Bool {
  every at in 0..steps.size {
    any limb in limbs { limb.steps == steps[..at + 1] }
  }
}

// Nothing in the tree is made up.
pub spec fn is_true(message: Message, unfolding: Unfolding) -> Bool {
  (every limb in unfolding.limbs { is_true_limb(message, limb) })
    and (every sentence in unfolding.sentences {
      are_possible(message, sentence.example)
        and sentence.reading == follow(message, sentence.example)
        and shows_its_own(message, sentence.reading)
        and has_limbs(unfolding.limbs, sentence.reading.steps)
    })
}

pub spec fn has_sentence_for(message: Message, sentences: [Sentence], values: Values) -> Bool {
  any sentence in sentences { is_whole_path(message, values, sentence.reading.steps) }
}

// Nothing is left out of the tree.
pub spec fn is_complete(message: Message, unfolding: Unfolding) -> Bool {
  every values: Values {
    if are_possible(message, values) { has_sentence_for(message, unfolding.sentences, values) }
  }
}

pub fn unfold(message: Message) -> Unfolding fails TooTangled {
  claim if succeeds { is_true(message, result) and is_complete(message, result) }

  var reaches = Reaches()
  names = message.variables()
  for at, name in names {
    invariant every done in names[..at] {
      reaches.get(done) is some(representatives) and is_reach(message, [], done, representatives)
    }

    reaches[name] = representatives_of(message, name)
  }

  var unfolding = Unfolding {}
  unfolding.explore(message, edit reaches, [])
  unfolding
}

// All the values in `reaches` take the steps of `path`, so any of them shows which choice comes
// next.
fn Unfolding.explore(edit self, message: Message, edit reaches: Reaches, path: [Step])
    fails TooTangled {
  proved require is_true(message, self) and is_path(message, path)
  proved require every step in path { step.choice < message.choices.size }
  proved require are_reaches(message, path, reaches)
  proved require path.is_empty() or has_limbs(@limbs, path[..path.size - 1])
  claim if succeeds { is_true(message, self) and reaches == old reaches }
  claim (old @limbs).is_prefix_of(@limbs) and (old @sentences).is_prefix_of(@sentences)
  claim if succeeds {
    every values: Values {
      if are_possible(message, values) and takes_all(message, values, path) {
        has_sentence_for(message, @sentences, values)
      }
    }
  }

  example = first_of_each(reaches)
  reading = follow(message, example)

  // The example takes the steps so far, so its own path begins with them.
  proof example_takes_path(message, path, reaches, example)
  proof paths_agree(message, example, path, reading.steps)
  if @limbs.size >= max_limbs or reading.steps.size > max_steps { fail TooTangled {} }
  if path.last() is some(last) {
    @limbs.push(Limb {
      steps: path,
      representatives: reaches[message.choices[last.choice].variable],
      example,
    })
  }

  prove has_limbs(@limbs, path)
  prove is_true(message, self)

  next = reading.steps.get(path.size) else {
    @sentences.push(Sentence { reading, example, varying: varying_in(reaches) })
    return
  }

  choice = message.choices[next.choice]
  arriving = replace(edit reaches[choice.variable], [])
  shares = split(choice.rule, arriving).sorted_by(share => share.route.wanted.rank())
  for at, share in shares {
    // The tree stays true, and has the sentences of all the values whose share is done.
    invariant is_true(message, self) and has_limbs(@limbs, path)
    invariant every name: Text {
      name == choice.variable or reaches.get(name) == (old reaches).get(name)
    }

    invariant every values: Values {
      every done in shares[..at] {
        if are_possible(message, values)
            and takes_all(message, values, path)
            and choice.rule.route(value_of(values, choice.variable)) == done.route {
          has_sentence_for(message, @sentences, values)
        }
      }
    }

    step = Step { choice: next.choice, route: share.route }
    reaches[choice.variable] = share.representatives
    proof reaches_narrow(message, path, step, old reaches, reaches)
    @explore(message, edit reaches, path + [step])
  }

  reaches[choice.variable] = arriving

  // Every value that came here goes the way of some representative, and so of some share.
  prove every values: Values {
    if are_possible(message, values) and takes_all(message, values, path) {
      any share in shares {
        choice.rule.route(value_of(values, choice.variable)) == share.route
      }
    }
  } by {
    taking_is_fitting(message, values, path, choice.variable)
  }
}

pub fn first_of_each(reaches: Reaches) -> Values {
  claim every name, representatives in reaches {
    result.get(name) is some(value) and representatives.first() == value
  }

  var values = Values()
  for name, representatives in reaches { values[name] = representatives[0] }
  values
}

fn varying_in(reaches: Reaches) -> List<Text> {
  reaches.keys().filter(name => reaches[name].size > 1)
}

// Shares out the representatives by the route that each takes.
fn split(rule: Rule, representatives: [Value]) -> List<Share> {
  claim every share in result {
    every it: Value {
      share.representatives.has(it) == (representatives.has(it) and rule.route(it) == share.route)
    }
  }

  claim every it in representatives {
    any share in result { share.representatives.has(it) }
  }

  var shares = List<Share>()
  for done, representative in representatives {
    invariant every share in shares {
      every value: Value {
        share.representatives.has(value)
          == (representatives[..done].has(value) and rule.route(value) == share.route)
      }
    }

    invariant every value in representatives[..done] {
      any share in shares { share.route == rule.route(value) }
    }

    invariant every i in 0..shares.size {
      every j in 0..i { shares[i].route != shares[j].route }
    }

    route = rule.route(representative)
    if shares.find_where(share => share.route == route) is some(at) {
      shares[at].representatives.push(representative)
    } else {
      shares.push(Share { route, representatives: [representative] })
    }
  }

  shares
}

// Names a place in the tree by the keys that lead to it, as in "/female/few".
pub fn path_of(steps: [Step]) -> Text {
  "/" + steps.map(step => step.route.wanted.label()).join("/")
}

pub fn Sentence.path(self) -> Text { path_of(@reading.steps) }

// Whether the name is a count, and just one number brings it here.
pub fn Sentence.is_for_one_number(self, name: Str) -> Bool {
  value_of(@example, name) is :number(_) and not @varying.has(name)
}

pub fn Limb.step(self) -> Step { @steps[@steps.size - 1] }

pub spec fn steps_in(unfolding: Unfolding) -> [Step] {
  unfolding.limbs.filter_map(limb => limb.steps.last())
}

// Every step that some value takes.
pub fn Unfolding.steps(self) -> List<Step> {
  claim result == steps_in(self)

  @limbs.map(limb => limb.step())
}

// Whether a number is among the representatives that come to a choice.
pub spec fn arrives(unfolding: Unfolding, position: Int, count: Int) -> Bool {
  any limb in unfolding.limbs {
    limb.steps.last()?.choice == position and limb.representatives.has(:number(count))
  }
}

// Values that bring a number to a choice, which some limb has to do.
pub fn Unfolding.example_with(self, choice: Size, variable: Str, count: Int) -> Values {
  at = @limbs.find_where(
    limb => limb.step().choice == choice and limb.representatives.has(:number(count))
  )
  var values = @limbs[at else panic("no limb has the number")].example
  values[variable] = :number(count)
  values
}

// Values that ask a choice for a key, which some limb has to do.
pub fn Unfolding.example_for(self, choice: Size, key: Key) -> Values {
  at = @limbs.find_where(limb => limb.step().choice == choice and limb.step().route.wanted == key)
  @limbs[at else panic("no limb asks for the key")].example
}

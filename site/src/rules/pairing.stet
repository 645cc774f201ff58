// Pairs each Arabic sentence with the English ones that its values can get. Both sentences of a
// pairing are made from one example, so they can't belong to different values.
import ./choosing { Route, Rule, Value }
import ./message { Message }
import ./plurals { Language }
import ./reading {
  Reading, Step, Values, follow, is_whole_path, shows_its_own, takes_all, takes_branches, value_of,
}
import ./representatives { go_alike, is_possible, representatives_of, stand_for }
import ./unfolding { Reaches, are_possible, first_of_each }

pub const max_pairings = 5000

pub type TooMany {}

// `example` has the first values that take these Arabic steps and these English branches.
pub data Pairing { example: Values, arabic: Reading, english: Reading }

// The representatives of one variable, shared out among the ways that they go at some choice.
data Split { variable: Text, shares: List<List<Value>> }

// Nothing in a pairing is made up.
pub spec fn is_true_pairing(message: Message, english: Message, pairing: Pairing) -> Bool {
  are_possible(message, pairing.example)
    and pairing.arabic == follow(message, pairing.example)
    and pairing.english == follow(english, pairing.example)
    and is_whole_path(message, pairing.example, pairing.arabic.steps)
    and is_whole_path(english, pairing.example, pairing.english.steps)
    and shows_its_own(message, pairing.arabic)
    and shows_its_own(english, pairing.english)
}

pub spec fn is_pairing_for(
  message: Message,
  english: Message,
  pairing: Pairing,
  values: Values,
) -> Bool {
  takes_all(message, values, pairing.arabic.steps)
    and takes_branches(english, values, pairing.english.steps)
}

pub spec fn has_pairing_for(
  message: Message,
  english: Message,
  pairings: [Pairing],
  values: Values,
) -> Bool {
  any pairing in pairings { is_pairing_for(message, english, pairing, values) }
}

spec fn are_representatives(message: Message, reaches: Reaches) -> Bool {
  every choice in message.all_choices() {
    reaches.get(choice.variable) is some(representatives)
      and every it in representatives { is_possible(message, choice.variable, it) }
  }
}

// Whether each of the values has a representative in `reaches` that stands for it.
spec fn are_within(message: Message, reaches: Reaches, values: Values) -> Bool {
  every choice in message.all_choices() {
    reaches.get(choice.variable) is some(representatives)
      and stand_for(message, choice.variable, representatives, value_of(values, choice.variable))
  }
}

// Whether all of the representatives go the way of each step.
spec fn go_one_way(message: Message, language: Language, steps: [Step], reaches: Reaches) -> Bool {
  every step in steps {
    message.choices.get(step.choice) is some(choice)
      and reaches.get(choice.variable) is some(representatives)
      and every it in representatives {
        way_of(choice.rule.route(it), language) == way_of(step.route, language)
      }
  }
}

spec fn shares_out(split: Split, reaches: Reaches) -> Bool {
  reaches.get(split.variable) is some(representatives) and every it: Value {
    representatives.has(it) == any share in split.shares { share.has(it) }
  }
}

// `message` is the Arabic, beside its English. Of the pairings that share their Arabic steps, the
// first has the example of that sentence.
pub fn pair_up(message: Message, english: Message) -> List<Pairing> fails TooMany {
  proved require message.partners == english.choices
  claim if succeeds {
    every it in result { is_true_pairing(message, english, it) }
  }

  claim if succeeds {
    every values: Values {
      if are_possible(message, values) { has_pairing_for(message, english, result, values) }
    }
  }

  var reaches = Reaches()
  for name in message.variables() { reaches[name] = distinct_representatives(message, name) }

  var pairings = List<Pairing>()
  explore(edit pairings, message, english, edit reaches)
  pairings
}

// Of the representatives that neither message tells apart, only the first is needed.
fn distinct_representatives(message: Message, variable: Str) -> List<Value> {
  claim every it in result { is_possible(message, variable, it) }
  claim every value: Value {
    if is_possible(message, variable, value) { stand_for(message, variable, result, value) }
  }

  rules = message.rules_for(variable)
  var seen = Set<List<Route>>(), kept = List<Value>()
  representatives = representatives_of(message, variable)
  for at, representative in representatives {
    invariant every routes in seen {
      any it in kept { are_routes(rules, it, routes) }
    }

    invariant every done in representatives[..at] {
      any it in kept { go_alike(rules, it, done) }
    }

    routes = rules.map(rule => rule.route(representative))
    prove are_routes(rules, representative, routes)
    if seen.has(routes) { continue }
    seen.add(routes)
    kept.push(representative)
  }

  prove every choice in message.all_choices() {
    choice.variable != variable or rules.has(choice.rule)
  }

  kept
}

spec fn are_routes(rules: [Rule], value: Value, routes: [Route]) -> Bool {
  routes.size == rules.size and every at in 0..rules.size { routes[at] == rules[at].route(value) }
}

// Splits the values in `reaches` until all of them go the way of the first.
fn explore(edit pairings: List<Pairing>, message: Message, english: Message, edit reaches: Reaches)
    fails TooMany {
  proved require message.partners == english.choices and are_representatives(message, reaches)
  proved require every it in pairings { is_true_pairing(message, english, it) }
  claim every it in pairings { is_true_pairing(message, english, it) }
  claim (old pairings).is_prefix_of(pairings)
  claim if succeeds { reaches == old reaches }
  claim if succeeds {
    every values: Values {
      if are_within(message, old reaches, values) {
        has_pairing_for(message, english, pairings, values)
      }
    }
  }

  example = first_of_each(reaches)
  pairing = Pairing { example, arabic: follow(message, example), english: follow(english, example) }
  split = next_split(message, english, pairing, reaches) else {
    if pairings.size >= max_pairings { fail TooMany {} }
    pairings.push(pairing)
    return
  }

  arriving = replace(edit reaches[split.variable], [])

  // Some choice is on the variable, so all values that come here have a representative of it.
  prove every values: Values {
    if are_within(message, old reaches, values) {
      stand_for(message, split.variable, arriving, value_of(values, split.variable))
    }
  }

  for at, share in split.shares {
    invariant every name: Text {
      name == split.variable or reaches.get(name) == (old reaches).get(name)
    }

    invariant every values: Values {
      every done in split.shares[..at] {
        if are_within(message, old reaches, values)
            and stand_for(message, split.variable, done, value_of(values, split.variable)) {
          has_pairing_for(message, english, pairings, values)
        }
      }
    }

    reaches[split.variable] = share
    explore(edit pairings, message, english, edit reaches)
  }

  reaches[split.variable] = arriving

  // The representative that stands for a value is in one of the shares.
  prove every values: Values {
    if are_within(message, old reaches, values) {
      any share in split.shares {
        stand_for(message, split.variable, share, value_of(values, split.variable))
      }
    }
  }
}

fn next_split(message: Message, english: Message, pairing: Pairing, reaches: Reaches) -> Split? {
  if split_in(message, :arabic, pairing.arabic.steps, reaches) is some(split) { return split }
  split_in(english, :english, pairing.english.steps, reaches)
}

// Finds the first of the steps at which the representatives part ways.
fn split_in(message: Message, language: Language, steps: [Step], reaches: Reaches) -> Split? {
  claim if result is some(split) {
    shares_out(split, reaches)
  } else {
    go_one_way(message, language, steps, reaches)
  }

  claim if result is some(split) {
    any choice in message.choices { choice.variable == split.variable }
  }

  for step in steps {
    choice = message.choices[step.choice]
    representatives = reaches[choice.variable]
    taken = way_of(step.route, language)
    if representatives.all(it => way_of(choice.rule.route(it), language) == taken) { continue }
    shares = representatives.group_by(it => way_of(choice.rule.route(it), language)).values()
    return Split { variable: choice.variable, shares }
  }

  none
}

// An Arabic fallback has a sentence of its own, while an English one shares that of its `other`.
fn way_of(route: Route, language: Language) -> (Size?, Route?) {
  (route.branch(), if language == :arabic { route } else { none })
}

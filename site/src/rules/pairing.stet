// Pairs each Arabic sentence with the English ones that its values can get. Both sentences of a
// pairing are made from one example, so they can't belong to different values.
import ./choosing { Route, Value }
import ./message { Message }
import ./plurals { Language }
import ./reading { Reading, Step, Values, follow }
import ./samples { sample_values }
import ./unfolding { Reaches, first_of_each }

pub const max_pairings = 5000

pub type TooMany {}

// `example` has the first values that take these Arabic steps and these English branches.
pub data Pairing { example: Values, arabic: Reading, english: Reading }

// The samples of one variable, shared out among the ways that they go at some choice.
data Split { variable: Text, shares: List<List<Value>> }

// `message` is the Arabic, beside its English. Of the pairings that share their Arabic steps, the
// first has the example of that sentence.
pub fn pair_up(message: Message, english: Message) -> List<Pairing> fails TooMany {
  var reaches = Reaches()
  for name in message.variables() { reaches[name] = distinct_samples(message, name) }

  var pairings = List<Pairing>()
  explore(edit pairings, message, english, edit reaches)
  pairings
}

// Of the samples that neither message tells apart, only the first is needed.
fn distinct_samples(message: Message, variable: Str) -> List<Value> {
  rules = message.rules_for(variable)
  var seen = Set<List<Route>>(), kept = List<Value>()
  for sample in sample_values(message, variable) {
    routes = rules.map(rule => rule.route(sample))
    if seen.has(routes) { continue }
    seen.add(routes)
    kept.push(sample)
  }

  kept
}

// Splits the values in `reaches` until all of them go the way of the first.
fn explore(edit pairings: List<Pairing>, message: Message, english: Message, edit reaches: Reaches)
    fails TooMany {
  example = first_of_each(reaches)
  pairing = Pairing { example, arabic: follow(message, example), english: follow(english, example) }
  split = next_split(message, english, pairing, reaches) else {
    if pairings.size >= max_pairings { fail TooMany {} }
    pairings.push(pairing)
    return
  }

  arriving = replace(edit reaches[split.variable], [])
  for share in split.shares {
    reaches[split.variable] = share
    explore(edit pairings, message, english, edit reaches)
  }

  reaches[split.variable] = arriving
}

fn next_split(message: Message, english: Message, pairing: Pairing, reaches: Reaches) -> Split? {
  if split_in(message, :arabic, pairing.arabic.steps, reaches) is some(split) { return split }
  split_in(english, :english, pairing.english.steps, reaches)
}

// Finds the first of the steps at which the samples part ways.
fn split_in(message: Message, language: Language, steps: [Step], reaches: Reaches) -> Split? {
  for step in steps {
    choice = message.choices[step.choice]
    samples = reaches[choice.variable]
    taken = way_of(step.route, language)
    if samples.all(it => way_of(choice.rule.route(it), language) == taken) { continue }
    shares = samples.group_by(it => way_of(choice.rule.route(it), language)).values()
    return Split { variable: choice.variable, shares }
  }

  none
}

// An Arabic fallback has a sentence of its own, while an English one shares that of its `other`.
fn way_of(route: Route, language: Language) -> (Size?, Route?) {
  (route.branch(), if language == :arabic { route } else { none })
}

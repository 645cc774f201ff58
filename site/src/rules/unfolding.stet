// Unfolds a message into every sentence that it can make. Each sentence is made by formatting the
// message with its own example, so an example can't belong to a different sentence than it shows.
import ./choosing { Key, Route, Rule, Value }
import ./message { Message }
import ./reading { Reading, Step, Values, follow, is_taken }
import ./samples { sample_values }

// Choices that stand side by side multiply, so a short message can have millions of sentences.
pub const max_limbs = 5000
pub const max_steps = 100

pub type TooTangled {}

// One way out of one choice, after the steps that led to that choice. `samples` are the values of
// the choice's variable that take all of those steps.
pub data Limb { steps: List<Step>, samples: List<Value>, example: Values }

// `varying` names the variables that more than one value brings here.
pub data Sentence { reading: Reading, example: Values, varying: List<Text> }

// Each limb comes before those that grow from it.
pub data Unfolding { limbs: List<Limb> = [], sentences: List<Sentence> = [] }

// For each variable, the samples that are still possible.
type Reaches = Map<Text, List<Value>>

data Share { route: Route, samples: List<Value> }

spec fn are_examples_true(message: Message, unfolding: Unfolding) -> Bool {
  (every limb in unfolding.limbs {
    every step in limb.steps { is_taken(message, limb.example, step) }
  })
    and (every sentence in unfolding.sentences {
      sentence.reading == follow(message, sentence.example)
    })
}

pub fn unfold(message: Message) -> Unfolding fails TooTangled {
  claim if succeeds { are_examples_true(message, result) }

  var reaches: Reaches = Map.of(message.variables(), name => (name, sample_values(message, name)))
  var unfolding = Unfolding {}
  unfolding.explore(message, edit reaches, 0)
  unfolding
}

// All the values in `reaches` take the same first `depth` steps, so any of them shows which choice
// comes next.
fn Unfolding.explore(edit self, message: Message, edit reaches: Reaches, depth: Size)
    fails TooTangled {
  proved require are_examples_true(message, self)
  claim are_examples_true(message, self)

  example = first_of_each(reaches)
  reading = follow(message, example)
  if @limbs.size >= max_limbs or reading.steps.size > max_steps { fail TooTangled {} }
  if depth > 0 {
    variable = message.choices[reading.steps[depth - 1].choice].variable
    @limbs.push(Limb { steps: reading.steps[..depth], samples: reaches[variable], example })
  }

  next = reading.steps.get(depth) else {
    @sentences.push(Sentence { reading, example, varying: varying_in(reaches) })
    return
  }

  choice = message.choices[next.choice]
  arriving = replace(edit reaches[choice.variable], [])
  for share in split(choice.rule, arriving).sorted_by(share => share.route.wanted.rank()) {
    reaches[choice.variable] = share.samples
    @explore(message, edit reaches, depth + 1)
  }

  reaches[choice.variable] = arriving
}

fn first_of_each(reaches: Reaches) -> Values {
  var values = Values()
  for name, samples in reaches { values[name] = samples[0] }
  values
}

fn varying_in(reaches: Reaches) -> List<Text> {
  reaches.keys().filter(name => reaches[name].size > 1)
}

// Shares out the samples by the route that each takes.
fn split(rule: Rule, samples: [Value]) -> List<Share> {
  claim every share in result {
    every sample in share.samples { samples.has(sample) and rule.route(sample) == share.route }
  }

  claim every sample in samples {
    any share in result { share.samples.has(sample) }
  }

  var shares = List<Share>()
  for sample in samples {
    route = rule.route(sample)
    if shares.find_where(share => share.route == route) is some(at) {
      shares[at].samples.push(sample)
    } else {
      shares.push(Share { route, samples: [sample] })
    }
  }

  shares
}

// Names a place in the tree by the keys that lead to it, as in "/female/few".
pub fn path_of(steps: [Step]) -> Text {
  "/" + steps.map(step => step.route.wanted.label()).join("/")
}

pub fn Sentence.path(self) -> Text { path_of(@reading.steps) }

pub fn Limb.step(self) -> Step { @steps[@steps.size - 1] }

// Every step that some value takes.
pub fn Unfolding.steps(self) -> List<Step> { @limbs.map(limb => limb.step()) }

// Values that ask a choice for a key, which some limb has to do.
pub fn Unfolding.example_for(self, choice: Size, key: Key) -> Values {
  at = @limbs.find_where(limb => limb.step().choice == choice and limb.step().route.wanted == key)
  @limbs[at else panic("no limb asks for the key")].example
}

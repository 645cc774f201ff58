// A slow, plain model of a generated message. It compares keys as they're written, tries every
// number in turn, and shares no logic with the page.
import ./choosing { Value }
import ./drafts { Draft, Fork, genders, numbers_tried }
import ./reading { Values }

// One choice that's made. `taken` is the key of the arm at `arm`, or else "nothing".
pub data Turn { fork: Size, variable: Text, wanted: Text, arm: Size?, taken: Text }

// `shown` names the placeholders in `text`, and `numbers` has what it shows for each count.
pub data Saying {
  text: Text = "",
  turns: List<Turn> = [],
  shown: List<Text> = [],
  numbers: List<(Text, Int)> = [],
}

// `alike` has all the values of each variable that no choice tells from the one in `values`.
pub data Trial { values: Values, alike: Map<Text, List<Value>>, saying: Saying }

// This goes by how the number is written, as the brief does.
fn form_of(count: Int) -> Str {
  written = count.abs().zero_pad(2)
  ending = written[written.size - 2..]
  if written == "00" { return "zero" }
  if written == "01" { return "one" }
  if written == "02" { return "two" }
  if ending < "03" { "other" } else if ending <= "10" { "few" } else { "many" }
}

fn english_form_of(keyword: Str, count: Int) -> Str {
  written = "{count}"
  if keyword == "plural" {
    return if written is "1" | "-1" { "one" } else { "other" }
  }

  if ["11", "12", "13"].any(teen => written.ends_with(teen)) { return "other" }
  if written.ends_with("1") { return "one" }
  if written.ends_with("2") { "two" } else if written.ends_with("3") { "few" } else { "other" }
}

fn key_wanted(fork: Fork, value: Value) -> Text {
  :number(count) = value else return if value is :word(word) { word } else { "other" }
  exact = "={count}"
  if fork.arms.any(arm => arm.key == exact) { return exact }
  if fork.is_english { return english_form_of(fork.keyword, count - fork.offset) }
  if fork.keyword == "plural" { form_of(count - fork.offset) } else { "other" }
}

fn turn_at(fork: Fork, value: Value) -> Turn {
  wanted = key_wanted(fork, value)
  own = fork.arms.find_where(arm => arm.key == wanted)
  arm: Size? = if own is none { fork.arms.find_where(arm => arm.key == "other") } else { own }
  taken = arm.map(at => fork.arms[at].key) else "nothing"
  Turn { fork: fork.position, variable: fork.variable, wanted, arm, taken }
}

pub fn say(drafts: [Draft], values: Values) -> Saying {
  var saying = Saying {}
  saying.add(drafts, values, none)
  saying
}

fn Saying.add(edit self, drafts: [Draft], values: Values, around: Fork?) {
  for draft in drafts {
    match draft {
      :words(which) => @text.add("ك{which} ")
      :placeholder(name) => {
        @text.add(if values.get(name) is some(:number(count)) { "{count};" } else { "\{{name}};" })
        @shown.push(name)
        if values.get(name) is some(:number(count)) { @numbers.push((name, count)) }
      }
      :sign => if around is some(fork) and values[fork.variable] is :number(count) {
        @text.add("{count - fork.offset};")
        @shown.push(fork.variable)
        @numbers.push((fork.variable, count - fork.offset))
      } else {
        @text.add("#;")
      }
      :fork(fork) => {
        turn = turn_at(fork, values[fork.variable])
        @turns.push(turn)
        if turn.arm is some(at) {
          @add(fork.arms[at].wording, values, fork)
        } else {
          @text.add("∅")
        }
      }
    }
  }
}

// How the page should word a turn.
pub fn words_for(turn: Turn) -> Text {
  if turn.taken == turn.wanted { turn.wanted } else { "{turn.wanted} → {turn.taken}" }
}

// What the strip should say of a number.
pub fn caption(drafts: [Draft], take values: Values, variable: Str, count: Int) -> Text {
  values[variable] = :number(count)
  turns = say(drafts, values).turns.filter(turn => turn.variable == variable)
  if turns.is_empty() { "not counted" } else { turns.map(words_for).join(", ") }
}

// Every fork, in the order that they're written.
pub fn forks_in(drafts: [Draft]) -> List<Fork> {
  drafts.flat_map(draft => {
    :fork(fork) = draft else return List<Fork>()
    [fork] + fork.arms.flat_map(arm => forks_in(arm.wording))
  })
}

// What an app might pass to the forks on one variable.
fn candidates(forks: [Fork]) -> List<Value> {
  if forks[0].keyword != "select" { return List.filled_by(numbers_tried, n => Value.number(n)) }
  var words = Set.of(forks.flat_map(fork => fork.arms.map(arm => arm.key)))
  for (masculine, feminine) in genders {
    if words.has(masculine) { words.add(feminine) }
  }

  var values = List<Value>()
  for word in words {
    if word != "other" { values.push(:word(word)) }
  }

  values + [Value.unlisted]
}

// Formats the message for every combination of values that its choices can tell apart.
pub fn trials(drafts: [Draft]) -> List<Trial> {
  var combinations: List<Map<Text, List<Value>>> = [Map()]
  for variable, forks in forks_in(drafts).group_by(fork => fork.variable) {
    groups = candidates(forks).group_by(value => forks.map(fork => key_wanted(fork, value)))
    var longer = List<Map<Text, List<Value>>>()
    for combination in combinations {
      for _, group in groups {
        var next = copy combination
        next[variable] = group
        longer.push(next)
      }
    }

    combinations = longer
  }

  combinations.map(alike => {
    values = Map.of(alike.keys(), name => (name, alike[name][0]))
    Trial { values, alike, saying: say(drafts, values) }
  })
}

// What two messages make of the same values. `row` is the path of the Arabic sentence.
pub data PairingTrial {
  values: Values,
  alike: Map<Text, List<Value>>,
  row: Text,
  arabic: Saying,
  english: Saying,
}

pub fn pairing_trials(arabic: List<Draft>, english: List<Draft>) -> List<PairingTrial> {
  trials(arabic + english).map(trial => {
    saying = say(arabic, trial.values)
    PairingTrial {
      values: trial.values,
      alike: trial.alike,
      row: "/" + saying.turns.map(turn => turn.wanted).join("/"),
      arabic: saying,
      english: say(english, trial.values),
    }
  })
}

// Each arm that some values take, by its fork's position and its own.
pub fn arms_reached(trials: [Trial]) -> Set<(Size, Size)> {
  turns = trials.flat_map(trial => trial.saying.turns)
  Set.of(turns.filter_map(turn => turn.arm.map(arm => (turn.fork, arm))))
}

// The numbers that come to a fork, and that it takes below zero without an exact arm for them.
pub fn below_zero(trials: [Trial], fork: Fork) -> List<Int> {
  coming = trials
    .filter(trial => trial.saying.turns.any(turn => turn.fork == fork.position))
    .map(trial => trial.alike[fork.variable])
  List.filled_by(fork.offset, n => Int(n)).filter(n => {
    coming.any(values => values.has(:number(n))) and not fork.arms.any(arm => arm.key == "={n}")
  })
}

// Both counts and both selects, whichever of them the message has.
pub fn values_of(count: Int, second_count: Int) -> Values {
  var values = Values()
  values["n"] = :number(count)
  values["m"] = :number(second_count)
  values["g"] = :unlisted
  values["h"] = :unlisted
  values
}

// Page tests are slow, so they take a few messages that are small but have a count and choices
// within choices.
pub fn tangled(how_many: Size) -> List<List<Draft>> {
  var found = List<List<Draft>>(), seed: u32 = 0
  while found.size < how_many {
    draft = drafts.grow(seed)
    forks = forks_in(draft)
    if 4 <= forks.size <= 8 and forks[0].keyword != "select" { found.push(draft) }
    seed += 1
  }

  found
}

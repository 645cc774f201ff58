// There's no end to the whole numbers, but a few hundred of them can stand for all the rest. Past
// the offsets and the exact keys, a number's route depends on its last two digits alone.
import ./choosing { Key, Rule, Value }
import ./message { Message }

// The samples are every number below `dense_end`, each exact key, and the hundred numbers from
// `tail_start`, which stand for all that are left.
pub data Horizon { dense_end: Int, exacts: List<Int>, tail_start: Int }

pub fn horizon_of(rules: [Rule]) -> Horizon {
  claim result.dense_end >= 0 and result.tail_start >= result.dense_end
  claim every rule in rules { rule.offset + 2 < result.dense_end }
  claim every rule in rules {
    every key in rule.keys {
      if key is :exact(n) { result.exacts.has(n) and n < result.tail_start }
    }
  }

  // Three whole hundreds are enough for a reader to see a pattern repeat.
  dense_end = (rules.map(rule => Int(rule.offset)).max() else 0) + 300
  exacts = rules.flat_map(rule => rule.keys.filter_map(exact_number))
  Horizon { dense_end, exacts, tail_start: max(dense_end, (exacts.max() else 0) + 1) }
}

fn exact_number(key: Key) -> Int? {
  if key is :exact(number) { number } else { none }
}

// The samples, in rising order.
pub fn Horizon.numbers(self) -> List<Int> {
  claim every n in 0..@dense_end { result.has(n) }
  claim every n in @exacts { n < 0 or result.has(n) }
  claim every n in @tail_start..@tail_start + 100 { result.has(n) }

  var numbers = List<Int>()
  for n in 0..@dense_end { numbers.push(n) }
  for n in @exacts.sorted() {
    if n >= @dense_end and numbers.last() != n { numbers.push(n) }
  }

  for n in @tail_start..@tail_start + 100 { numbers.push(n) }
  numbers
}

// Every whole number has a sample that takes the same route as it does, in all of its variable's
// plurals at once. So what no sample reaches, no number does.
pub proof fn samples_stand_for_all(rules: [Rule], count: Int) {
  require count >= 0
  claim any sample in horizon_of(rules).numbers() {
    every rule in rules { rule.route(:number(sample)) == rule.route(:number(count)) }
  }

  spec horizon = horizon_of(rules)
  if count >= horizon.dense_end and not horizon.exacts.has(count) {
    // A number that isn't a sample itself has a twin in the tail, with the same last two digits.
    spec twin = horizon.tail_start + (count - horizon.tail_start).floor_mod(100)
    prove horizon.numbers().has(twin)
  }
}

// For a select, these are the words that any select on the variable lists, and one that none does.
pub fn sample_values(message: Message, variable: Str) -> List<Value> {
  rules = message.rules_for(variable)
  if message.is_number(variable) { return horizon_of(rules).numbers().map(n => Value.number(n)) }

  var values = List<Value>()
  for key in rules.flat_map(rule => rule.keys) {
    if key is :word(word) and not values.has(:word(word)) { values.push(:word(word)) }
  }

  // Arabic's masculine serves as `other`, but its feminine has to be written out.
  if values.has(:word("male")) and not values.has(:word("female")) { values.push(:word("female")) }
  values.push(:unlisted)
  values
}

type Run { first: Int, last: Int }

const runs_shown = 2

// Describes all the numbers that some samples stand for, as in "3–10, 103–110, …".
pub fn Horizon.describe(self, samples: [Int]) -> Text {
  is_endless = samples.any(n => n >= @tail_start)
  if not is_endless { return runs_of(samples).map(run => run.text()).join(", ") }

  // A run that touches the end of the dense samples may go on, so it can't be given an end.
  runs = runs_of(samples).filter(run => run.last < @dense_end - 1)
  listed = if runs.is_empty() {
    samples[..min(3, samples.size)].map(n => n.with_commas())
  } else {
    runs[..min(runs_shown, runs.size)].map(run => run.text())
  }

  "{listed.join(", ")}, …"
}

fn runs_of(numbers: [Int]) -> List<Run> {
  var runs = List<Run>()
  for n in numbers {
    if runs.last()?.last == n - 1 {
      runs[runs.size - 1].last = n
    } else {
      runs.push(Run { first: n, last: n })
    }
  }

  runs
}

fn Run.text(self) -> Text {
  if @first == @last {
    @first.with_commas()
  } else {
    "{@first.with_commas()}–{@last.with_commas()}"
  }
}

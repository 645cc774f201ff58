// A representative is a value that the page tries in place of all those that go the same way.
// There's no end to the whole numbers, but a few hundred of them can stand for all the rest. Past
// the offsets and the exact keys, a number's route depends on its last two digits alone.
import ./choosing { Key, Rule, Value }
import ./genders { GenderWords }
import ./message { Message }

// The representatives are every number below `dense_end`, each exact key, and the next two numbers
// that end as that key does, since they may be the first to go where the key would have gone.
pub type Horizon { pub readonly dense_end: Int, pub readonly exacts: List<Int> }
  claim @dense_end >= 300

pub fn horizon_of(rules: [Rule]) -> Horizon {
  claim every rule in rules { rule.offset + 300 <= result.dense_end }
  claim every rule in rules {
    every key in rule.keys {
      if key is :exact(n) { result.exacts.has(n) }
    }
  }

  // Three whole hundreds are enough for a reader to see a pattern repeat.
  dense_end = (rules.map(rule => Int(rule.offset)).max() else 0) + 300
  Horizon { dense_end, exacts: rules.flat_map(rule => rule.keys.filter_map(exact_number)) }
}

fn exact_number(key: Key) -> Int? {
  if key is :exact(number) { number } else { none }
}

// The representatives, in rising order.
pub fn Horizon.numbers(self) -> List<Int> {
  claim every n in 0..@dense_end { result.has(n) }
  claim every n in @exacts {
    n < 0 or result.has(n) and result.has(n + 100) and result.has(n + 200)
  }

  claim every n in result { n >= 0 }
  claim every at in 1..result.size { result[at - 1] < result[at] }

  later = (@exacts + @exacts.map(n => n + 100) + @exacts.map(n => n + 200)).sorted()
  prove every n in @exacts { later.has(n) and later.has(n + 100) and later.has(n + 200) }
  var numbers = List<Int>()
  for n in 0..@dense_end { numbers.push(n) }
  for at, n in later {
    invariant numbers.last() is some(last)
      and (last < @dense_end or (at > 0 and last <= later[at - 1]))

    if n >= @dense_end and numbers.last() != n { numbers.push(n) }
  }

  numbers
}

// Whether two values take the same route through every one of these rules.
pub spec fn go_alike(rules: [Rule], a: Value, b: Value) -> Bool {
  every rule in rules { rule.route(a) == rule.route(b) }
}

// Every whole number has a representative that takes the same route as it does, in all of its
// variable's plurals at once. So what no representative reaches, no number does.
pub proof fn representatives_stand_for_all(rules: [Rule], count: Int) {
  require count >= 0
  decreases count

  spec horizon = horizon_of(rules)

  // The representative is never the larger, so the first that goes some way is the first number to.
  claim any it in horizon.numbers() { it <= count and go_alike(rules, :number(it), :number(count)) }

  // A representative that's alone in going its way really is the only number to.
  claim horizon.numbers().has(count) or any first in horizon.numbers() {
    any second in horizon.numbers() {
      first < second < count
        and go_alike(rules, :number(first), :number(count))
        and go_alike(rules, :number(second), :number(count))
    }
  }

  if not horizon.numbers().has(count) {
    prove go_alike(rules, :number(count - 100), :number(count))
    prove go_alike(rules, :number(count - 200), :number(count))
    representatives_stand_for_all(rules, count - 100)
    representatives_stand_for_all(rules, count - 200)
  }
}

spec fn lists_word(message: Message, variable: Str, word: Str) -> Bool {
  any choice in message.all_choices() {
    choice.variable == variable and choice.rule.keys.has(:word(word))
  }
}

// What an app can pass: any whole number for a count, and for a select, a word that the message
// or its English lists, or else `unlisted`. A feminine counts as listed wherever its
// masculine is.
pub spec fn is_possible(message: Message, variable: Str, value: Value) -> Bool {
  is_count = any choice in message.all_choices() {
    choice.variable == variable and choice.rule.kind != :select
  }

  match value {
    :number(count) => is_count and count >= 0
    :word(word) => not is_count
      and (lists_word(message, variable, word) or any words: GenderWords {
        word == words.feminine and lists_word(message, variable, words.masculine)
      })
    :unlisted => not is_count
  }
}

// Whether no choice on the variable can tell the value from one of the representatives.
pub spec fn stand_for(
  message: Message,
  variable: Str,
  representatives: [Value],
  value: Value,
) -> Bool {
  any it in representatives {
    every choice in message.all_choices() {
      choice.variable != variable or choice.rule.route(it) == choice.rule.route(value)
    }
  }
}

// A number below an offset has to be a representative itself, since a finding may have to name it.
pub spec fn is_below_offset(message: Message, variable: Str, value: Value) -> Bool {
  value is :number(count) and any choice in message.all_choices() {
    choice.variable == variable and count < choice.rule.offset
  }
}

// For a select, these are the words that any select on the variable lists, and one that none does.
pub fn representatives_of(message: Message, variable: Str) -> List<Value> {
  claim every it in result { is_possible(message, variable, it) }
  claim every value: Value {
    if is_possible(message, variable, value) { stand_for(message, variable, result, value) }
  }

  claim every value: Value {
    if is_possible(message, variable, value) and is_below_offset(message, variable, value) {
      result.has(value)
    }
  }

  rules = message.rules_for(variable)
  prove every choice in message.all_choices() {
    choice.variable != variable or rules.has(choice.rule)
  }

  if message.is_number(variable) { return representative_numbers(rules) }
  representative_words(rules)
}

fn representative_numbers(rules: [Rule]) -> List<Value> {
  claim every it in result { it is :number(n) and n >= 0 }
  claim every count: Int {
    count < 0 or any it in result { go_alike(rules, it, :number(count)) }
  }

  claim every count: Int {
    if count >= 0 and any rule in rules { count < rule.offset } { result.has(:number(count)) }
  }

  numbers = horizon_of(rules).numbers()
  prove every count: Int {
    if count >= 0 {
      any n in numbers { go_alike(rules, :number(n), :number(count)) }
    }
  } by {
    representatives_stand_for_all(rules, count)
  }

  numbers.map(n => Value.number(n))
}

fn representative_words(rules: [Rule]) -> List<Value> {
  claim result.has(:unlisted)
  claim every it in result { it is not :number(_) }
  claim every word: Text {
    result.has(:word(word)) == any rule in rules {
      rule.keys.has(:word(word)) or any words: GenderWords {
        word == words.feminine and rule.keys.has(:word(words.masculine))
      }
    }
  }

  keys = rules.flat_map(rule => rule.keys)
  prove every key: Key {
    keys.has(key) == any rule in rules { rule.keys.has(key) }
  }

  var values = List<Value>()
  for at, key in keys {
    invariant every word: Text { values.has(:word(word)) == keys[..at].has(:word(word)) }

    if key is :word(word) and not values.has(:word(word)) { values.push(:word(word)) }
  }

  for at, words in GenderWords.all {
    invariant every word: Text {
      values.has(:word(word))
        == (keys.has(:word(word)) or any done in GenderWords.all[..at] {
          word == done.feminine and keys.has(:word(done.masculine))
        })
    }

    feminine = Value.word(words.feminine)
    if keys.has(:word(words.masculine)) and not values.has(feminine) { values.push(feminine) }
  }

  values.push(:unlisted)
  values
}

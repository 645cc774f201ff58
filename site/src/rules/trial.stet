// One trial of a message: the values that the reviewer has picked, and why each step goes as it
// does.
import ./choosing { Route, Rule, Value, other }
import ./message { Message }
import ./plurals { category_of }
import ./reading { Values }
import ./representatives { representatives_of }

// The first number that most people expect to be many, and isn't.
const first_number = 103

// Gives each of a message's variables a value. One that was picked for another message is kept if
// it suits this one too.
pub fn values_for(message: Message, picked: Values) -> Values {
  Map.of(message.variables(), name => (name, value_for(message, name, picked.get(name))))
}

fn value_for(message: Message, variable: Str, picked: Value?) -> Value {
  if message.is_number(variable) {
    return if picked is some(:number(count)) { :number(count) } else { :number(first_number) }
  }

  offered = representatives_of(message, variable)
  if picked is some(value) and offered.has(value) { value } else { offered[0] }
}

pub fn why(rule: Rule, value: Value) -> Text {
  route = rule.route(value)
  reason = match value {
    :number(count) => why_number(rule, count, route)
    :word(word) => "The value is {word}."
    :unlisted => "The value isn't listed."
  }

  match route.landing {
    :own(_) if value == :unlisted => "{reason} It falls back to other."
    :own(_) => reason
    :fallback(_) => "{reason} There's no {route.wanted.label()} branch, so it falls back to other."
    :nowhere if route.wanted == other => "{reason} There's no other branch to take it."
    :nowhere => "{reason} There's no {route.wanted.label()} branch, and no other to fall back to."
  }
}

fn why_number(rule: Rule, count: Int, route: Route) -> Text {
  written = count.with_commas()
  category = rule.category(count).name
  if route.wanted is :exact(_) {
    return "={count} matches exactly, which beats the category {category}."
  }

  if rule.kind == :ordinal {
    return "As an ordinal, {written} is other, like every Arabic ordinal."
  }

  rest = count - rule.offset
  subject = if rule.offset == 0 {
    written
  } else {
    "{written} less the offset is {rest.with_commas()}, which"
  }

  if rest.abs() < 100 { return "{subject} is {category}." }
  ending = rest.abs() % 100
  reason = "{subject} ends in {ending.zero_pad(2)}, so it's {category}."
  if ending > 2 {
    reason
  } else {
    "{reason} Only {ending} itself is {category_of(ending).name}."
  }
}

// Why the representatives that `explore` hands down are always those that come its way.
part of unfolding

spec fn are_reaches(message: Message, path: [Step], reaches: Reaches) -> Bool {
  every choice in message.all_choices() {
    reaches.get(choice.variable) is some(representatives)
      and is_reach(message, path, choice.variable, representatives)
  }
}

proof fn taking_is_fitting(message: Message, values: Values, path: [Step], variable: Str) {
  require takes_all(message, values, path)
  claim fits(message, path, variable, value_of(values, variable))
}

proof fn example_takes_path(message: Message, path: [Step], reaches: Reaches, example: Values) {
  require are_reaches(message, path, reaches)
  require every step in path { step.choice < message.choices.size }
  require every name, representatives in reaches {
    example.get(name) is some(value) and representatives.first() == value
  }

  claim are_possible(message, example) and takes_all(message, example, path)
}

// One more step keeps the representatives of its variable that take it, and all those of the
// others.
proof fn reaches_narrow(
  message: Message,
  path: [Step],
  step: Step,
  before: Reaches,
  after: Reaches,
) {
  require step.choice < message.choices.size and are_reaches(message, path, before)

  spec choice = message.choices[step.choice]

  require every name: Text {
    name == choice.variable or after.get(name) == before.get(name)
  }

  require after.get(choice.variable) is some(kept) and every representative: Value {
    kept.has(representative)
      == (before[choice.variable].has(representative)
        and choice.rule.route(representative) == step.route)
  }

  claim are_reaches(message, path + [step], after)
}

const few = Key.category(:few)
const one = Key.category(:one)

test "an exact branch beats a category that's written before it" {
  rule = Rule { kind: :plural, keys: [few, :exact(103), other] }
  expect rule.route(:number(103)) == Route { wanted: :exact(103), landing: :own(1) }
  expect rule.route(:number(104)) == Route { wanted: few, landing: :own(0) }
}

test "falling back to other is told apart from belonging there" {
  rule = Rule { kind: :plural, keys: [one, other] }
  expect rule.route(:number(103)) == Route { wanted: few, landing: :fallback(1) }
  expect rule.route(:number(102)) == Route { wanted: other, landing: :own(1) }
}

test "an offset moves the categories and leaves exact numbers alone" {
  rule = Rule { kind: :plural, offset: 1, keys: [:exact(1), one, few, other] }
  expect [1, 2, 11, 101].map(n => rule.route(:number(n)).branch()) == [0, 1, 2, 3]
}

test "every ordinal belongs in other" {
  rule = Rule { kind: :ordinal, keys: [one, other] }
  expect rule.route(:number(1)) == Route { wanted: other, landing: :own(1) }
}

test "the first of two equal keys wins, and without other a value may go nowhere" {
  rule = Rule { kind: :select, keys: [:word("female"), :word("female")] }
  expect rule.route(:word("female")).landing == :own(0)
  expect rule.route(:unlisted).landing == :nowhere
}

// These are the whole numbers that CLDR publishes for Arabic, and the ends of each range.
test "CLDR's numbers have their categories" {
  expect [0, 1, 2].map(category_of) == [:zero, :one, :two]
  for n in [3, 10, 103, 110, 1003] { expect category_of(n) == :few }
  for n in [11, 26, 99, 111, 199, 1011] { expect category_of(n) == :many }
  for n in [100, 101, 102, 200, 202, 600, 1000, 10_000, 1_000_000] {
    expect category_of(n) == :other
  }
}

test "a count below zero goes by its absolute value" {
  expect [-1, -2, -3, -111, -100].map(category_of) == [:one, :two, :few, :many, :other]
}

test "in an English plural, only 1 and -1 are one" {
  expect [1, -1].map(english_category_of) == [:one, :one]
  for n in [0, 2, -2, 3, 11, 21, 101] { expect english_category_of(n) == :other }
}

test "an English ordinal goes by its last digit, except for the endings 11, 12 and 13" {
  for n in [1, 21, 101, 1001, -1] { expect english_ordinal_of(n) == :one }
  for n in [2, 92, 102, -22] { expect english_ordinal_of(n) == :two }
  for n in [3, 23, 103] { expect english_ordinal_of(n) == :few }
  for n in [0, 4, 10, 11, 12, 13, 111, 1012, -13] { expect english_ordinal_of(n) == :other }
}

// These are the integer samples that CLDR publishes for Arabic, and the ends of each range.
test "CLDR's samples have their categories" {
  expect [0, 1, 2].map(category_of) == [:zero, :one, :two]
  for n in [3, 10, 103, 110, 1003] { expect category_of(n) == :few }
  for n in [11, 26, 99, 111, 199, 1011] { expect category_of(n) == :many }
  for n in [100, 101, 102, 200, 202, 600, 1000, 10_000, 1_000_000] {
    expect category_of(n) == :other
  }
}

test "a count below zero goes by its absolute value" {
  expect [-1, -2, -3, -111, -100].map(category_of) == [:one, :two, :few, :many, :other]
}

import ./parser { parse }

test "a fallback in either of two plurals colors the cell" {
  message = parse(`{n, plural, few {} other {}} {n, plural, many {} other {}}`)
  strip = cells(message, Values(), "n", 100)
  expect [2, 3, 11].map(at => strip[at].main_route()?.is_missing()) == [false, true, true]
}

test "the strip only moves when it has to" {
  expect [start_for(119, 0), start_for(120, 0), start_for(103, 100), start_for(99, 100)]
    == [0, 100, 100, 0]
}

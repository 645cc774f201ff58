import ./drafts
import ./parser { parse }
import ./plain

test "a fallback in either of two plurals colors the cell" {
  message = parse(`{n, plural, few {} other {}} {n, plural, many {} other {}}`)
  strip = cells(message, Values(), "n", 100)
  expect [2, 3, 11].map(at => strip[at].main_route()?.is_missing()) == [false, true, true]
}

test "the strip only moves when it has to" {
  expect [start_for(119, 0), start_for(120, 0), start_for(103, 100), start_for(99, 100)]
    == [0, 100, 100, 0]
}

test "each cell says what the plain model makes of its number" (
  seed: u32,
  hundreds: u8,
  which: u16,
) {
  draft = drafts.grow(seed)
  message = parse(drafts.write(draft))
  trials = plain.trials(draft)
  values = trials[which % trials.size].values
  for variable, value in values {
    if value is not :number(_) { continue }
    for cell in cells(message, values, variable, Int(hundreds) * 100) {
      expect cell.caption() == plain.caption(draft, values, variable, cell.number)
    }
  }
}

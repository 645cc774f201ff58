import ./drafts
import ./helpers { as_text }
import ./parser { parse }
import ./plain
import ./unfolding { path_of, unfold }

fn pairings_of(arabic: Str, english: Str) -> List<Pairing> {
  source = parse(english, language: :english)
  pair_up(parse(arabic).beside(source), source)
}

fn english_by_row(arabic: Str, english: Str) -> List<Text> {
  pairings_of(arabic, english).map(it => "{path_of(it.arabic.steps)} {as_text(it.english.pieces)}")
}

test "an English exact branch is found under its row, however large its number" {
  expect english_by_row(
    `{n, plural, other {#}}`,
    `{n, plural, =999999999903 {far} =11 {near} other {#}}`,
  ) == ["/zero 0", "/one 1", "/two 2", "/few 3", "/few far", "/many near", "/many 12", "/other 100"]
}

test "an English fallback shares the sentence of its other" {
  expect english_by_row("x", `{n, selectordinal, two {#nd} other {#th}}`) == ["/ 0th", "/ 2nd"]
}

test "a count that only the English chooses on is given to the Arabic too" {
  expect pairings_of(`{n} ع`, `{n, plural, one {} other {}}`).map(it => as_text(it.arabic.pieces))
    == ["0 ع", "1 ع"]
}

test "each row has the English that trying every value finds, for the first values" (seed: u32) {
  (arabic, english) = drafts.grow_both(seed)
  expected = plain.pairing_trials(arabic, english)
    .group_by(it => (it.row, it.english.turns.map(turn => (turn.fork, turn.arm))))
    .values()
    .map(trials => trials[0])
  found = pairings_of(drafts.write(arabic), drafts.write(english))
  expect found.size == expected.size
  for trial in expected {
    pairing = found.first_where(it => it.example == trial.values) else panic("one is left out")
    expect path_of(pairing.arabic.steps) == trial.row
    expect (as_text(pairing.arabic.pieces), as_text(pairing.english.pieces))
      == (trial.arabic.text, trial.english.text)
  }
}

test "a row's own example comes first" (seed: u32) {
  (arabic, english) = drafts.grow_both(seed)
  source = parse(drafts.write(english), language: :english)
  message = parse(drafts.write(arabic)).beside(source)
  pairings = pair_up(message, source)
  for sentence in unfold(message).sentences {
    expect pairings.first_where(it => it.arabic.steps == sentence.reading.steps)?.example
      == sentence.example
  }
}

import ./parser { parse }
import ./reading { Values, follow }

test "a sentence points at its innermost wording, and at the keys that lead there" {
  message = parse(`{g, select, female  {{n, plural, one {a} other {# ب}}} other {x}}`)
  var values = Values()
  values["n"] = :number(3)
  values["g"] = :word("female")
  reading = follow(message, values)
  expect spans_of(message, reading).map(span => "{message.text_of(span)}")
    == ["female", `other {# ب}`]
}

test "a span is cut at the ends of lines, and counts bytes" {
  expect by_line("عع\nabc\n\nde", Span { start: 2, end: 11 }) == [
    LineSpan { line: 1, start: 2, end: 4 },
    LineSpan { line: 2, start: 0, end: 3 },
    LineSpan { line: 4, start: 0, end: 1 },
  ]
}

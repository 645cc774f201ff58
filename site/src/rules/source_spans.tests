import ./drafts
import ./parser { parse }
import ./plain
import ./reading { Values, follow }
import ./rewriting { tidy }

test "a sentence points at its innermost wording, and at the keys that lead there" {
  message = parse(`{g, select, female  {{n, plural, one {a} other {# ب}}} other {x}}`)
  var values = Values()
  values["n"] = :number(3)
  values["g"] = :word("female")
  reading = follow(message, values)
  expect spans_of(message, reading).map(span => "{message.text_of(span)}")
    == ["female", `other {# ب}`]
}

test "a span is cut at the ends of lines, and counts bytes" {
  expect by_line("عع\nabc\n\nde", Span { start: 2, end: 11 }) == [
    LineSpan { line: 1, start: 2, end: 4 },
    LineSpan { line: 2, start: 0, end: 3 },
    LineSpan { line: 4, start: 0, end: 1 },
  ]
}

test "the lines hold the whole source, with just the spans marked" (
  seed: u32,
  count: u8,
  is_tidied: Bool,
) {
  pasted = parse(drafts.write(drafts.grow(seed)))
  message = if is_tidied { parse(tidy(pasted)) } else { pasted }
  spans = spans_of(message, follow(message, plain.values_of(Int(count), 2)))
  lines = marked_lines(message.source, spans)
  expect lines.map(line => line.map(it => it.text).join("")).join("\n") == message.source

  var expected = copy message.source
  for span in spans.reversed() {
    expected = "{expected[..span.start]}<{message.text_of(span)}>{expected[span.end..]}"
  }

  expect lines
      .map(line => line.map(it => if it.is_marked { "<{it.text}>" } else { it.text }).join(""))
      .join("\n")
    == expected
}

test "a span over several lines is marked on each" {
  expect marked_lines("ab\n\ncd\n", [Span { start: 1, end: 5 }])
      .map(line => line.filter(it => it.is_marked).map(it => it.text).join(""))
    == ["b", "", "c", ""]
}

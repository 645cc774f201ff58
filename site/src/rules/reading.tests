import ./parser { parse }

fn format(source: Str, count: Int, gender: Value = :unlisted) -> Text {
  var values = Values()
  values["n"] = :number(count)
  values["g"] = gender
  follow(parse(source), values).text()
}

test "nested and neighboring choices make one sentence" {
  source =
    `{g, select, female {She} other {They}} sent {n, plural, one {a file} other {# files}} to {to}.`
  expect format(source, 1, gender: :word("female")) == `She sent a file to {to}.`
  expect format(source, 103) == `They sent 103 files to {to}.`
}

test "# has the offset taken off, and the variable's own placeholder doesn't" {
  expect format(`{n, plural, offset:1 few {# of {n}, {n, number, percent}}}`, 4) == `3 of 4, {n}`
}

test "a choice with nothing to give leaves a gap" {
  expect format(`[{n, plural, one {x}}]`, 2) == "[∅]"
}

test "a # inside a select is printed as it is" {
  expect format(`{n, plural, other {# {g, select, other {#}}}}`, 7) == "7 #"
}

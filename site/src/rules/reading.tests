import ./helpers { as_text }
import ./parser { parse }
import ./plain

fn format(source: Str, count: Int, gender: Value = :unlisted) -> Text {
  var values = Values()
  values["n"] = :number(count)
  values["g"] = gender
  as_text(follow(parse(source), values).pieces)
}

test "nested and neighboring choices make one sentence" {
  source =
    `{g, select, female {She} other {They}} sent {n, plural, one {a file} other {# files}} to {to}.`
  expect format(source, 1, gender: :word("female")) == `She sent a file to {to}.`
  expect format(source, 103) == `They sent 103 files to {to}.`
}

test "# has the offset taken off, and the variable's own placeholder doesn't" {
  expect format(`{n, plural, offset:1 few {# of {n}, {n, number, percent}}}`, 4) == `3 of 4, {n}`
}

test "a choice with nothing to give leaves a gap" {
  expect format(`[{n, plural, one {x}}]`, 2) == "[∅]"
}

test "a # inside a select is printed as it is" {
  expect format(`{n, plural, other {# {g, select, other {#}}}}`, 7) == "7 #"
}

fn in_english(source: Str, counts: [Int]) -> List<Text> {
  message = parse(source, language: :english)
  counts.map(count => as_text(follow(message, plain.values_of(count, 0)).pieces))
}

test "English has its own categories, after the offset, and an exact branch still wins" {
  expect in_english(`{n, plural, offset:2 zero {z} one {# a} two {t} =4 {x} other {# b}}`, [
    0, 1, 2, 3, 4,
  ]) == ["-2 b", "-1 a", "0 b", "1 a", "x"]
  expect in_english(`{n, selectordinal, offset:1 one {#st} =2 {x} few {#rd} other {#th}}`, [
    2, 3, 4, 12, 22,
  ]) == ["x", "2th", "3rd", "11th", "21st"]
}

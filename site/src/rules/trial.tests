import ./parser { parse }

fn why_in(source: Str, count: Int) -> Text { why(parse(source).choices[0].rule, :number(count)) }

test "the surprises are explained" {
  source = `{n, plural, =3 {} one {} many {} other {}}`
  expect why_in(source, 1) == "1 is one."
  expect why_in(source, 3) == "=3 matches exactly, which beats the category few."
  expect why_in(source, 101) == "101 ends in 01, so it's other. Only 1 itself is one."
  expect why_in(source, 1000) == "1,000 ends in 00, so it's other. Only 0 itself is zero."
  expect why_in(source, 103)
    == "103 ends in 03, so it's few. There's no few branch, so it falls back to other."
  expect why_in(source, 1011) == "1,011 ends in 11, so it's many."
}

test "offsets, ordinals and a missing other are explained" {
  expect why_in(`{n, plural, offset:1 few {} other {}}`, 111)
    == "111 less the offset is 110, which ends in 10, so it's few."
  expect why_in(`{n, plural, offset:1 other {}}`, 103)
    == "103 less the offset is 102, which ends in 02, so it's other. Only 2 itself is two."
  expect why_in(`{n, selectordinal, other {}}`, 2)
    == "As an ordinal, 2 is other, like every Arabic ordinal."
  expect why_in(`{n, plural, one {}}`, 2)
    == "2 is two. There's no two branch, and no other to fall back to."
}

test "a picked value is kept only while it suits the message" {
  var picked = Values()
  picked["n"] = :number(7)
  picked["g"] = :word("male")
  kept = values_for(parse(`{g, select, female {} male {}}{n, plural, other {}}`), picked)
  expect kept == picked
  swapped = values_for(parse(`{n, select, a {}}{g, plural, other {}}`), picked)
  expect swapped.values() == [:word("a"), :number(103)]
}

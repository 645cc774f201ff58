import ./drafts { genders }
import ./helpers { reviewed, summary, titles_beside }
import ./plain
import ./plain_tree { numbers_in }
import ./reading

test "a complete message has no findings" {
  expect summary(`{n, plural, zero {# a} one {# b} two {# c} few {# d} many {# e} other {# f}}`)
    == []
}

test "findings say where they are, and the worst come first" {
  expect summary(`{g, select, female {{n, plural, one {a} =1 {b} many {# c} other {#}}}}`) == [
    "error: Missing other in g [other]",
    "warning: Missing zero, two and few in female › n [zero; two; few]",
    "warning: Unreachable: female › one [female › one]",
    `note: {n} isn't shown in 1 of 7 sentences [female › =1]`,
  ]
}

test "a placeholder is blamed on the highest branch that loses it" {
  expect summary(`{g, select, female {{who}} other {x}} {k, select, a {1} other {2}}`)
    == [`warning: {who} vanishes from 2 of 4 sentences [g: other]`]
}

test "a branch that the tree repeats is pointed at once" {
  expect summary(`{k, select, a {1} other {2}} {g, select, female {{who}} other {x}}`)
    == [`warning: {who} vanishes from 2 of 4 sentences [g: other]`]
}

test "a # inside a select is flagged" {
  expect summary(`{n, selectordinal, other {{g, select, a {#} other {x}}}}`)
    == ["warning: A # is printed as it is [other › a]"]
}

test "a number without its equals sign gets a hint" {
  expect reviewed(`{n, selectordinal, 1 {a} other {b}}`).findings.map(it => it.detail)
    == ["An exact number needs an equals sign: =1."]
}

test "an other that can't be reached is only a note, since it has to stay" {
  expect summary(`{g, select, a {{g, select, a {1} other {2}}} other {3}}`)
    == ["note: Unreachable: a › other [a › other]"]
}

test "a missing form's spot leads to a sentence that lacks that form" (seed: u32) {
  found = reviewed(drafts.write(drafts.grow(seed)))
  for finding in found.findings {
    for at, key in finding.lacks {
      :row(:sentence(values)) =
        finding.spots[at].destination else panic("a missing form has a sentence")
      expect reading.follow(found.message, values).steps.any(step => {
        step.choice == finding.choice and step.route.wanted == key and step.route.is_missing()
      })
    }
  }
}

test "a missing other doesn't hide the forms that are missing too" {
  expect summary(`{n, plural, zero {# a} one {# b} many {# c}}`)
    == ["error: Missing other in n [other]", "warning: Missing two and few in n [two; few]"]
}

test "a missing other is an error even where no value would ask for it" {
  expect summary(`{g, select, a {{g, select, a {1}}} other {2}}`)
    == ["error: Missing other in a › g []"]
}

test "a masculine word asks for the feminine that's spelled as it is" {
  expect summary(`{g, select, Masculine {أرسل} other {أُرسل}}`)
    == ["warning: Missing Feminine in g [Feminine]"]
  expect summary(`{g, select, Female {أرسلت} male {أرسل} other {أُرسل}}`)
    == ["warning: Missing female in g [female]"]
}

test "the masculine may be left to other, and no guess is made about any other word" {
  expect summary(`{g, select, FEMALE {أرسلت} other {أرسل}}`) == []
  for word in ["m", "femal", "mALE", "males"] {
    expect summary("\{g, select, {word} \{أرسل} other \{أُرسل}}") == []
  }
}

test "a word that a select lacks is a thing to fix just if it's feminine" (seed: u32) {
  draft = drafts.grow(seed)
  turns = plain.trials(draft).flat_map(trial => trial.saying.turns)
  findings = reviewed(drafts.write(draft)).findings
  for fork in plain.forks_in(draft) {
    if fork.keyword != "select" { continue }
    lacked = turns
      .filter(turn => turn.fork == fork.position and turn.taken != turn.wanted)
      .map(turn => turn.wanted)
    to_fix = findings.filter(it => it.choice == fork.position and it.severity == :warning)
    feminines = genders.map(it => it.1).filter(word => lacked.has(word))
    expect to_fix.size == min(1, feminines.size)
    expect feminines.all(word => to_fix[0].lacks.has(:word(word)))
  }
}

fn below_zero_in(source: Str) -> List<Text> {
  reviewed(source).findings.map(it => it.title).filter(title => title.starts_with("Below zero"))
}

test "a number that an enclosing choice has sent elsewhere doesn't count below zero" {
  expect below_zero_in(`{n, plural, =0 {لا أحد} other {{n, plural, offset:1 other {أنت و#}}}}`)
    == []
  expect below_zero_in(`{n, plural, =0 {لا أحد} other {{n, plural, offset:3 other {أنت و#}}}}`)
    == ["Below zero: 1–2 in other › n"]
}

test "a number counts below zero whatever the wording shows, and up to the largest offset" {
  expect below_zero_in(`{n, selectordinal, offset:2 other {x}}`) == ["Below zero: 0–1 in n"]
  expect below_zero_in(`{n, plural, offset:1000 =1 {} =3 {} =500 {} =998 {}}`)
    == ["Below zero: 0, 2, 4–499, 501–997 and 999 in n"]
}

test "each choice's numbers below zero are the plain model's, and the first is the one to see" (
  seed: u32,
  step: u8,
) {
  draft = drafts.grow(seed, offset_step: 1 + Int(step) % 60)
  trials = plain.trials(draft)
  findings =
    reviewed(drafts.write(draft)).findings.filter(it => it.title.starts_with("Below zero: "))
  for fork in plain.forks_in(draft) {
    expected = plain.below_zero(trials, fork)
    about = findings.filter(it => it.choice == fork.position)
    expect about.map(it => it.severity) == if expected.is_empty() { [] } else { [:warning] }
    finding = about.first() else continue

    written = finding.title.replace("Below zero: ", "").cut_text(" in ").0
    runs = written.replace(" and ", ", ").split_text(", ").list().map(numbers_in)
    expect runs.flat_map(run => run) == expected
    expect runs.all(run => not expected.has(run[0] - 1))

    :row(:sentence(values)) = finding.spots[0].destination else panic("a number has a sentence")
    expect values[fork.variable] == :number(expected[0])
    expect plain.say(draft, values).turns.any(turn => turn.fork == fork.position)
  }
}

test "a word that only the English lists is a thing to fix, unless it's a masculine" {
  expect titles_beside(`{t, select, photo {a} other {b}}`, `{t, select, video {} other {}}`)
    == ["warning: Missing video in t"]
  for (masculine, feminine) in genders {
    english = "\{g, select, {masculine} \{} other \{}}"
    expect titles_beside("\{g, select, {feminine} \{a} other \{b}}", english)
      == ["note: Missing {masculine} in g"]
    expect titles_beside(`{g, select, other {b}}`, english)
      == ["warning: Missing {masculine} and {feminine} in g"]
  }
}

test "a word is only a note if the Arabic lists it elsewhere for the same variable" {
  english = `{t, select, video {} other {}}{u, select, other {}}`
  expect titles_beside(
    `{t, select, video {a} other {b}}{t, select, other {c}}{u, select, other {}}`,
    english,
  ) == ["note: Missing video in t"]
  expect titles_beside(`{u, select, video {a} other {b}}{t, select, other {c}}`, english)
    == ["warning: Missing video in t"]
}

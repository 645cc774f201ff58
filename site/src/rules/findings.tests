import ./drafts { Arm, Draft, Fork, genders }
import ./helpers { reviewed, summary }
import ./parser { parse }
import ./plain
import ./plain_tree { numbers_in }
import ./reading
import ./unfolding { path_of }

test "a complete message has no findings" {
  expect summary(`{n, plural, zero {# a} one {# b} two {# c} few {# d} many {# e} other {# f}}`)
    == []
}

test "findings say where they are, and the worst come first" {
  expect summary(`{g, select, female {{n, plural, one {a} =1 {b} many {# c} other {#}}}}`) == [
    "error: Missing other in g [other]",
    "warning: Missing zero, two and few in female › n [zero; two; few]",
    "warning: Unreachable: female › one [female › one]",
    `note: {n} isn't shown in 1 of 7 sentences [female › =1]`,
  ]
}

test "a placeholder is blamed on the highest branch that loses it" {
  expect summary(`{g, select, female {{who}} other {x}} {k, select, a {1} other {2}}`)
    == [`warning: {who} vanishes from 2 of 4 sentences [g: other]`]
}

test "a branch that the tree repeats is pointed at once" {
  expect summary(`{k, select, a {1} other {2}} {g, select, female {{who}} other {x}}`)
    == [`warning: {who} vanishes from 2 of 4 sentences [g: other]`]
}

test "a form that only repeats other is flagged" {
  expect summary(`{n, plural, =0 {a} =1 {b} =2 {c} few {d} many {e} other {d}}`)
    == ["warning: Same as other: few in n [few]"]
  expect summary(`{n, plural, =0 {a} =1 {b} =2 {c} few {d} many {e} other {e}}`)
    == ["note: Same as other: many in n [many]"]
}

test "a # inside a select is flagged" {
  expect summary(`{n, selectordinal, other {{g, select, a {#} other {x}}}}`)
    == ["warning: A # is printed as it is [other › a]"]
}

test "a number without its equals sign gets a hint" {
  expect reviewed(`{n, selectordinal, 1 {a} other {b}}`).findings.map(it => it.detail)
    == ["An exact number needs an equals sign: =1."]
}

test "an other that can't be reached is only a note, since it has to stay" {
  expect summary(`{g, select, a {{g, select, a {1} other {2}}} other {3}}`)
    == ["note: Unreachable: a › other [a › other]"]
}

test "a missing form's spot leads to a sentence that lacks that form" (seed: u32) {
  found = reviewed(drafts.write(drafts.grow(seed)))
  for finding in found.findings {
    for at, key in finding.lacks {
      :sentence(values) = finding.spots[at].target else panic("a missing form has a sentence")
      expect reading.follow(found.message, values).steps.any(step => {
        step.choice == finding.choice and step.route.wanted == key and step.route.is_missing()
      })
    }
  }
}

test "a missing other doesn't hide the forms that are missing too" {
  expect summary(`{n, plural, zero {# a} one {# b} many {# c}}`)
    == ["error: Missing other in n [other]", "warning: Missing two and few in n [two; few]"]
}

test "a missing other is an error even where no value would ask for it" {
  expect summary(`{g, select, a {{g, select, a {1}}} other {2}}`)
    == ["error: Missing other in a › g []"]
}

test "a masculine word asks for the feminine that's spelled as it is" {
  expect summary(`{g, select, Masculine {أرسل} other {أُرسل}}`)
    == ["warning: Missing Feminine in g [Feminine]"]
  expect summary(`{g, select, Female {أرسلت} male {أرسل} other {أُرسل}}`)
    == ["warning: Missing female in g [female]"]
}

test "the masculine may be left to other, and no guess is made about any other word" {
  expect summary(`{g, select, FEMALE {أرسلت} other {أرسل}}`) == []
  for word in ["m", "femal", "mALE", "males"] {
    expect summary("\{g, select, {word} \{أرسل} other \{أُرسل}}") == []
  }
}

test "a word that a select lacks is a thing to fix just if it's feminine" (seed: u32) {
  draft = drafts.grow(seed)
  turns = plain.trials(draft).flat_map(trial => trial.saying.turns)
  findings = reviewed(drafts.write(draft)).findings
  for fork in plain.forks_in(draft) {
    if fork.keyword != "select" { continue }
    lacked = turns
      .filter(turn => turn.fork == fork.position and turn.taken != turn.wanted)
      .map(turn => turn.wanted)
    to_fix = findings.filter(it => it.choice == fork.position and it.severity == :warning)
    feminines = genders.map(it => it.1).filter(word => lacked.has(word))
    expect to_fix.size == min(1, feminines.size)
    expect feminines.all(word => to_fix[0].lacks.has(:word(word)))
  }
}

test "any feminine that only repeats other is noted, and no masculine is" {
  for (masculine, feminine) in genders {
    expect summary("\{g, select, {masculine} \{a} {feminine} \{a} other \{a}}")
      == ["note: Same as other: {feminine} in g [{feminine}]"]
  }
}

fn below_zero_in(source: Str) -> List<Text> {
  reviewed(source).findings.map(it => it.title).filter(title => title.starts_with("Below zero"))
}

test "a number that an enclosing choice has sent elsewhere doesn't count below zero" {
  expect below_zero_in(`{n, plural, =0 {لا أحد} other {{n, plural, offset:1 other {أنت و#}}}}`)
    == []
  expect below_zero_in(`{n, plural, =0 {لا أحد} other {{n, plural, offset:3 other {أنت و#}}}}`)
    == ["Below zero: 1–2 in other › n"]
}

test "a number counts below zero whatever the wording shows, and up to the largest offset" {
  expect below_zero_in(`{n, selectordinal, offset:2 other {x}}`) == ["Below zero: 0–1 in n"]
  expect below_zero_in(`{n, plural, offset:1000 =1 {} =3 {} =500 {} =998 {}}`)
    == ["Below zero: 0, 2, 4–499, 501–997 and 999 in n"]
}

test "each choice's numbers below zero are the plain model's, and the first is the one to see" (
  seed: u32,
  step: u8,
) {
  draft = drafts.grow(seed, offset_step: 1 + Int(step) % 60)
  trials = plain.trials(draft)
  findings =
    reviewed(drafts.write(draft)).findings.filter(it => it.title.starts_with("Below zero: "))
  for fork in plain.forks_in(draft) {
    expected = plain.below_zero(trials, fork)
    about = findings.filter(it => it.choice == fork.position)
    expect about.map(it => it.severity) == if expected.is_empty() { [] } else { [:warning] }
    finding = about.first() else continue

    written = finding.title.replace("Below zero: ", "").cut_text(" in ").0
    runs = written.replace(" and ", ", ").split_text(", ").list().map(numbers_in)
    expect runs.flat_map(run => run) == expected
    expect runs.all(run => not expected.has(run[0] - 1))

    :sentence(values) = finding.spots[0].target else panic("a number has a sentence")
    expect values[fork.variable] == :number(expected[0])
    expect plain.say(draft, values).turns.any(turn => turn.fork == fork.position)
  }
}

fn beside(arabic: Str, english: Str) -> List<Text> {
  message = parse(arabic).beside(parse(english, language: :english))
  findings_for(message, unfolding.unfold(message), [], [])
    .map(it => "{it.severity.name}: {it.title}")
}

test "a word that only the English lists is a thing to fix, unless it's a masculine" {
  expect beside(`{t, select, photo {a} other {b}}`, `{t, select, video {} other {}}`)
    == ["warning: Missing video in t"]
  for (masculine, feminine) in genders {
    english = "\{g, select, {masculine} \{} other \{}}"
    expect beside("\{g, select, {feminine} \{a} other \{b}}", english)
      == ["note: Missing {masculine} in g"]
    expect beside(`{g, select, other {b}}`, english)
      == ["warning: Missing {masculine} and {feminine} in g"]
  }
}

test "a word is only a note if the Arabic lists it elsewhere for the same variable" {
  english = `{t, select, video {} other {}}{u, select, other {}}`
  expect beside(
    `{t, select, video {a} other {b}}{t, select, other {c}}{u, select, other {}}`,
    english,
  ) == ["note: Missing video in t"]
  expect beside(`{u, select, video {a} other {b}}{t, select, other {c}}`, english)
    == ["warning: Missing video in t"]
}

test "a copied word is noted just if the English lists it for that variable" {
  arabic = `{t, select, photo {a} video {b} song {b} other {b}}`
  expect beside(arabic, `{t, select, photo {} video {} other {}}{u, select, song {} other {}}`)
    == ["note: Same as other: video in t"]
  expect beside(arabic, `{t, select, other {}}`) == []
}

test "a copied word that's spelled like a category is still only a note" {
  copied = `{t, select, two {a} few {a} other {a}}`
  expect beside(copied, copied) == ["note: Same as other: two and few in t"]
}

test "no copied masculine is noted, and no exact number, though the English lists them" {
  for (masculine, feminine) in genders {
    copied = "\{g, select, {masculine} \{a} {feminine} \{a} other \{a}}"
    expect beside(copied, copied) == ["note: Same as other: {feminine} in g"]
  }

  exact = `{n, selectordinal, =1 {a} other {a}}`
  expect beside(exact, exact) == []
}

// Gives every arm that holds no choice the same wording, so that many are copies of their other.
fn with_copies(wording: [Draft]) -> List<Draft> {
  wording.map(draft => {
    :fork(fork) = draft else return draft
    arms = fork.arms.map(arm => Arm {
      key: arm.key,
      wording: if plain.forks_in(arm.wording).is_empty() { [] } else { with_copies(arm.wording) },
    })

    Draft.fork(Fork { ..fork, arms })
  })
}

test "the rows that are tagged as copies are those that trying every value finds" (seed: u32) {
  (grown, english) = drafts.grow_both(seed)
  arabic = with_copies(grown)
  forks = plain.forks_in(arabic)
  var expected = Set<(Text, Size)>()
  for trial in plain.pairing_trials(arabic, english) {
    for turn in trial.arabic.turns {
      fork = forks[turn.fork]
      arm = fork.arms[turn.arm else continue]
      original = fork.arms.first_where(it => it.key == "other") else continue
      if arm.key == "other" or drafts.write(arm.wording) != drafts.write(original.wording) {
        continue
      }

      is_listed = plain.forks_in(english)
        .any(it => it.variable == fork.variable and it.arms.any(its => its.key == arm.key))
      is_named = if fork.keyword == "select" {
        genders.any(it => it.1 == arm.key) or (is_listed and genders.all(it => it.0 != arm.key))
      } else {
        not arm.key.starts_with("=")
      }

      if is_named { expected.add((trial.row, turn.fork)) }
    }
  }

  found = reviewed(drafts.write(arabic), english: drafts.write(english))
  tagged = found.findings.filter(it => it.tag == "same as other").flat_map(it => it.paths)
  expect tagged.sorted() == expected.keys().map(it => it.0).sorted()
}

test "a count needs no plural around it, so long as its sentence chooses on it" {
  expect summary(
    `{n} {n, plural, zero {ملفات} one {ملف} two {ملفان} few {ملفات} many {ملفًا} other {ملفٍ}}`
  ) == []
}

test "a plural is only dropped if some Arabic sentence has one" {
  found = reviewed(`لديها {n} ملف`, english: `{n, plural, one {# file} other {# files}}`)
  expect found.findings.map(it => it.title) == ["Only the English chooses on n"]
  expect summary(`{g, select, other {{n}} other {{n, selectordinal, other {#}}}}`)
    == ["warning: Unreachable: other [other]"]
}

// A generated message seldom has a plural in just some of its sentences, so this puts one beside
// wording that has its own choices and shows a count.
fn with_bare_count(arabic: List<Draft>, seed: u32) -> List<Draft> {
  (bare, _) = drafts.grow_both(seed +% 1)
  arms = [
    Arm { key: "bare", wording: bare + [Draft.placeholder(if seed % 3 == 0 { "m" } else { "n" })] },
    Arm { key: "other", wording: arabic },
  ]
  [:fork(Fork { position: 0, variable: "k", keyword: "select", offset: 0, arms })]
}

test "the dropped plurals are those that trying every value finds, with English or without" (
  seed: u32,
  has_english: Bool,
  has_format: Bool,
) {
  (grown, grown_english) = drafts.grow_both(seed)
  arabic = with_bare_count(grown, seed)
  english: List<Draft> = if has_english { grown_english } else { [] }
  rows = plain.pairing_trials(arabic, english).group_by(trial => trial.row)
  var expected = List<(Text, List<Text>)>()
  for name in ["m", "n"] {
    without = rows.keys().filter(row => rows[row][0].arabic.turns.all(it => it.variable != name))
    odd = without.filter(row => {
      rows[row][0].arabic.shown.has(name) and not rows[row][0].arabic.text.contains("∅")
    })

    if without.size < rows.size and not odd.is_empty() {
      expected.push(("No plural on {name} in {odd.size} of {rows.size} sentences", odd.sorted()))
    }
  }

  source = drafts.write(arabic).replace(`{n}`, if has_format { `{n, spellout}` } else { `{n}` })
  found = reviewed(source, english: drafts.write(english))
  dropped = found.findings.filter(it => it.title.starts_with("No plural"))
  expect dropped.map(it => (it.title, it.paths.sorted())).sorted() == expected
  for finding in dropped {
    expect finding.severity == :warning and not finding.spots.is_empty()
    for spot in finding.spots {
      expect spot.target is :sentence(values)
        and finding.paths.has(path_of(reading.follow(found.message, values).steps))
    }
  }
}

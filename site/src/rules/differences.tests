import ./comparison { compare }
import ./drafts
import ./fixtures {
  countless, dozen, files, files_in_folder, guests, guests_in_english, limit_of_plan, sent,
  sent_in_english,
}
import ./helpers { reviewed, summary }
import ./parser { parse }
import ./plain { PairingTrial }

test "a count may be left out where just one number reaches the sentence" {
  expect summary(files, english: dozen)
    == [`note: {n} isn't shown in 3 of 6 sentences [zero; one; two]`]
}

test "what every sentence has lost is only found with the English" {
  expect summary(countless) == []
  expect summary(countless, english: files_in_folder) == [
    `warning: {n} is lost from 3 of 6 sentences [few; many; other]`,
    `warning: {folder} is lost from 6 of 6 sentences [zero; one; two; few; many; other]`,
    `warning: {foldr} isn't in the English [zero; one; two; few; many; other]`,
  ]
}

test "a name that the English leaves out too is only a note" {
  expect summary(guests).count(it => it.starts_with("warning")) == 1
  expect summary(guests, english: guests_in_english) == [
    `note: {name} is left out of 1 of 7 sentences, as in the English [=0]`,
    `note: {n} isn't shown in 4 of 7 sentences [=0; =1; one; two]`,
  ]
}

test "a dropped offset makes the count differ" {
  expect summary(guests.replace("offset:1 ", ""), english: guests_in_english)
      .filter(it => not it.starts_with("note"))
    == [
      "warning: Unreachable: one [one]",
      `warning: {n} differs from the English in 3 of 6 sentences [few; many; other]`,
    ]
}

test "a count that has a format is the count itself" {
  english = `{n, selectordinal, other {{n, spellout}}}`
  expect summary(`{n, selectordinal, other {#}}`, english: english) == []
  expect summary(`{n, selectordinal, offset:1 =0 {{n}} other {#}}`, english: english)
    == [`warning: {n} differs from the English in 1 of 2 sentences [other]`]
}

test "the words and the choices that only the English has are found" {
  expect summary(sent, english: sent_in_english)
    == ["warning: Missing video in t [video]", "note: Missing male in g [male]"]
  expect summary("أرسل ملفًا", english: sent_in_english) == [
    "warning: Only the English chooses on g [the sentence]",
    "warning: Only the English chooses on t [the sentence]",
  ]
}

test "a placeholder is lost if just one number of the row loses it" {
  expect summary(files, english: limit_of_plan) == [
    `warning: {plan} is lost from 1 of 6 sentences [many]`,
    `note: {n} isn't shown in 3 of 6 sentences [zero; one; two]`,
  ]

  found = reviewed(files, english: limit_of_plan)
  expect found.findings[0].spots[0].destination is :row(:sentence(values))
    and values["n"] == :number(1250)
}

test "a count that the Arabic never chooses on can't be spelled out" {
  expect summary("ملف", english: `{n, plural, one {# file} other {files}}`) == [
    `warning: {n} is lost from 1 of 1 sentences [the sentence]`,
    "warning: Only the English chooses on n [the sentence]",
  ]
}

test "a name that the English only shows may be chosen on, and one that it lacks gets one finding" {
  expect summary(files, english: `Files: {n}`).all(it => it.starts_with("note"))
  expect summary(files, english: "Files")
    == [`warning: {n} isn't in the English [zero; one; two; few; many; other]`]
}

// What README.md's rules for English make of one name, for one trial among those of its row.
fn kinds_of(
  name: Text,
  trial: PairingTrial,
  row: [PairingTrial],
  whole: Whole,
) -> List<DiscrepancyKind> {
  (arabic, english) = (trial.arabic, trial.english)
  if not whole.english.contains("\{{name}}") and not whole.english.contains("\{{name},") {
    is_used = arabic.shown.has(name) or arabic.turns.any(turn => turn.variable == name)
    return if is_used { [:unknown] } else { [] }
  }

  var found = List<DiscrepancyKind>()
  if english.turns.any(turn => turn.variable == name) and not whole.chosen_on.has(name) {
    found.push(:not_chosen_on)
  }

  if english.shown.has(name)
      and arabic.numbers.any(it => it.0 == name and not english.numbers.has(it)) {
    found.push(:differs)
  }

  if arabic.shown.has(name) or arabic.text.contains("∅") { return found }
  if trial.values.get(name) is some(:number(n)) and row.all(it => it.alike[name] == [:number(n)]) {
    if whole.shown.has(name) { found.push(:spelled_out) }
  } else if english.shown.has(name) {
    found.push(:lost)
  } else if whole.shown.has(name) and not row.any(it => it.english.shown.has(name)) {
    found.push(:left_out)
  }

  found
}

// The English's source, and the names that the Arabic shows and chooses on for any values.
data Whole { english: Text, shown: Set<Text>, chosen_on: Set<Text> }

test "the differences are those that trying every value finds, and their values show them" (
  seed: u32,
) {
  (arabic, english) = drafts.grow_both(seed)
  trials = plain.pairing_trials(arabic, english)
  whole = Whole {
    english: drafts.write(english),
    shown: Set.of(trials.flat_map(it => it.arabic.shown)),
    chosen_on: Set.of(trials.flat_map(it => it.arabic.turns.map(turn => turn.variable))),
  }

  var expected = Map<(Text, DiscrepancyKind, Text), List<Values>>()
  for path, row in trials.group_by(trial => trial.row) {
    for trial in row {
      for name in ["name", "place", "n", "m", "g", "h"] {
        for kind in kinds_of(name, trial, row, whole) {
          expected.get_or_insert((name, kind, path), []).push(trial.values)
        }
      }
    }
  }

  (message, unfolding, comparison) = compare(parse(drafts.write(arabic)), whole.english)
  found = differences(message, unfolding.sentences, comparison)
  expect found.sum(it => Int(it.odd.size)) == expected.size
  for discrepancy in found {
    for at in discrepancy.odd {
      expect expected[(discrepancy.name, discrepancy.kind, unfolding.sentences[at].path())].has(
        discrepancy.examples[at]
      )
    }
  }
}

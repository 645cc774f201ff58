import ./drafts { Arm, Draft, Fork }
import ./helpers { reviewed, summary }
import ./plain
import ./reading
import ./unfolding { path_of }

test "a count needs no plural around it, so long as its sentence chooses on it" {
  expect summary(
    `{n} {n, plural, zero {ملفات} one {ملف} two {ملفان} few {ملفات} many {ملفًا} other {ملفٍ}}`
  ) == []
}

test "a plural is only dropped if some Arabic sentence has one" {
  found = reviewed(`لديها {n} ملف`, english: `{n, plural, one {# file} other {# files}}`)
  expect found.findings.map(it => it.title) == ["Only the English chooses on n"]
  expect summary(`{g, select, other {{n}} other {{n, selectordinal, other {#}}}}`)
    == ["warning: Unreachable: other [other]"]
}

// A generated message seldom has a plural in just some of its sentences, so this puts one beside
// wording that has its own choices and shows a count.
fn with_bare_count(arabic: List<Draft>, seed: u32) -> List<Draft> {
  (bare, _) = drafts.grow_both(seed +% 1)
  arms = [
    Arm { key: "bare", wording: bare + [Draft.placeholder(if seed % 3 == 0 { "m" } else { "n" })] },
    Arm { key: "other", wording: arabic },
  ]
  [:fork(Fork { position: 0, variable: "k", keyword: "select", offset: 0, arms })]
}

test "the dropped plurals are those that trying every value finds, with English or without" (
  seed: u32,
  has_english: Bool,
  has_format: Bool,
) {
  (grown, grown_english) = drafts.grow_both(seed)
  arabic = with_bare_count(grown, seed)
  english: List<Draft> = if has_english { grown_english } else { [] }
  rows = plain.pairing_trials(arabic, english).group_by(trial => trial.row)
  var expected = List<(Text, List<Text>)>()
  for name in ["m", "n"] {
    without = rows.keys().filter(row => rows[row][0].arabic.turns.all(it => it.variable != name))
    odd = without.filter(row => {
      rows[row][0].arabic.shown.has(name) and not rows[row][0].arabic.text.contains("∅")
    })

    if without.size < rows.size and not odd.is_empty() {
      expected.push(("No plural on {name} in {odd.size} of {rows.size} sentences", odd.sorted()))
    }
  }

  source = drafts.write(arabic).replace(`{n}`, if has_format { `{n, spellout}` } else { `{n}` })
  found = reviewed(source, english: drafts.write(english))
  dropped = found.findings.filter(it => it.title.starts_with("No plural"))
  expect dropped.map(it => (it.title, it.paths.sorted())).sorted() == expected
  for finding in dropped {
    expect finding.severity == :warning and not finding.spots.is_empty()
    for spot in finding.spots {
      expect spot.destination is :row(:sentence(values))
        and finding.paths.has(path_of(reading.follow(found.message, values).steps))
    }
  }
}

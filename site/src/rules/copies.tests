import ./drafts { Arm, Draft, Fork, genders }
import ./helpers { reviewed, summary, titles_beside }
import ./plain

test "a form that only repeats other is flagged" {
  expect summary(`{n, plural, =0 {a} =1 {b} =2 {c} few {d} many {e} other {d}}`)
    == ["warning: Same as other: few in n [few]"]
  expect summary(`{n, plural, =0 {a} =1 {b} =2 {c} few {d} many {e} other {e}}`)
    == ["note: Same as other: many in n [many]"]
}

test "any feminine that only repeats other is noted, and no masculine is" {
  for (masculine, feminine) in genders {
    expect summary("\{g, select, {masculine} \{a} {feminine} \{a} other \{a}}")
      == ["note: Same as other: {feminine} in g [{feminine}]"]
  }
}

test "a copied word is noted just if the English lists it for that variable" {
  arabic = `{t, select, photo {a} video {b} song {b} other {b}}`
  expect titles_beside(
    arabic,
    `{t, select, photo {} video {} other {}}{u, select, song {} other {}}`,
  ) == ["note: Same as other: video in t"]
  expect titles_beside(arabic, `{t, select, other {}}`) == []
}

test "a copied word that's spelled like a category is still only a note" {
  copied = `{t, select, two {a} few {a} other {a}}`
  expect titles_beside(copied, copied) == ["note: Same as other: two and few in t"]
}

test "no copied masculine is noted, and no exact number, though the English lists them" {
  for (masculine, feminine) in genders {
    copied = "\{g, select, {masculine} \{a} {feminine} \{a} other \{a}}"
    expect titles_beside(copied, copied) == ["note: Same as other: {feminine} in g"]
  }

  exact = `{n, selectordinal, =1 {a} other {a}}`
  expect titles_beside(exact, exact) == []
}

// Gives every arm that holds no choice the same wording, so that many are copies of their other.
fn with_copies(wording: [Draft]) -> List<Draft> {
  wording.map(draft => {
    :fork(fork) = draft else return draft
    arms = fork.arms.map(arm => Arm {
      key: arm.key,
      wording: if plain.forks_in(arm.wording).is_empty() { [] } else { with_copies(arm.wording) },
    })

    Draft.fork(Fork { ..fork, arms })
  })
}

test "the rows that are tagged as copies are those that trying every value finds" (seed: u32) {
  (grown, english) = drafts.grow_both(seed)
  arabic = with_copies(grown)
  forks = plain.forks_in(arabic)
  var expected = Set<(Text, Size)>()
  for trial in plain.pairing_trials(arabic, english) {
    for turn in trial.arabic.turns {
      fork = forks[turn.fork]
      arm = fork.arms[turn.arm else continue]
      original = fork.arms.first_where(it => it.key == "other") else continue
      if arm.key == "other" or drafts.write(arm.wording) != drafts.write(original.wording) {
        continue
      }

      is_listed = plain.forks_in(english)
        .any(it => it.variable == fork.variable and it.arms.any(its => its.key == arm.key))
      is_named = if fork.keyword == "select" {
        genders.any(it => it.1 == arm.key) or (is_listed and genders.all(it => it.0 != arm.key))
      } else {
        not arm.key.starts_with("=")
      }

      if is_named { expected.add((trial.row, turn.fork)) }
    }
  }

  found = reviewed(drafts.write(arabic), english: drafts.write(english))
  tagged = found.findings.filter(it => it.tag == "same as other").flat_map(it => it.paths)
  expect tagged.sorted() == expected.keys().map(it => it.0).sorted()
}

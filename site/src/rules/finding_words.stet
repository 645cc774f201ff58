// What each kind of finding says, how severe it is, and where it points.
part of findings

fn missing_forms(
  message: Message,
  unfolding: Unfolding,
  position: Size,
  keys: [Key],
) -> List<Finding> {
  claim every key in keys {
    any finding in result { reports(finding, message, position, key) }
  }

  claim checks_other(message, result, position)
  claim every finding in result { finding.below_zero is none }

  if message.choices[position].rule.keys.has(other) {
    return if keys.is_empty() { [] } else { [missing(message, unfolding, position, keys)] }
  }

  asked_for = keys.filter(key => key == other)
  no_other = Finding {
    severity: :error,
    title: missing_title(message, position, [other]),
    detail: "ICU refuses the whole message without one, since there's nothing to fall back to.",
    spots: spots_asking(unfolding, position, asked_for),
    choice: position,
    lacks: asked_for,
  }

  rest = keys.filter(key => key != other)
  if rest.is_empty() { [no_other] } else { [no_other, missing(message, unfolding, position, rest)] }
}

fn missing(message: Message, unfolding: Unfolding, position: Size, keys: [Key]) -> Finding {
  claim every key in keys {
    reports(result, message, position, key)
      or (key == other and not message.choices[position].rule.keys.has(other))
  }

  choice = message.choices[position]
  has_other = choice.rule.keys.has(other)
  is_needed = choice.takes_number() or keys.any(key => needs_wording(message, choice.variable, key))
  Finding {
    severity: if is_needed { :warning } else { :note },
    title: missing_title(message, position, keys),
    detail: if has_other {
      "{if keys.size == 1 { "It falls" } else { "They fall" }} back to the wording of other."
    } else {
      "There's no other to fall back to either."
    },
    spots: spots_asking(unfolding, position, keys),
    choice: position,
    lacks: keys,
    can_add: has_other,
  }
}

fn needs_wording(message: Message, variable: Str, key: Key) -> Bool {
  is_listed = message.choices.any(it => it.variable == variable and it.rule.keys.has(key))
  is_feminine(key) or not (is_listed or is_masculine(key))
}

fn missing_title(message: Message, position: Size, keys: [Key]) -> Text {
  claim every key in keys { result.contains(key.label()) }

  "Missing {listed(keys.map(key => key.label()))} in {name_of(message, message.choices[position])}"
}

fn spots_asking(unfolding: Unfolding, position: Size, keys: [Key]) -> List<Spot> {
  keys.map(key => Spot {
    label: key.label(),
    destination: :row(:sentence(unfolding.example_for(position, key))),
  })
}

fn below_zero(message: Message, unfolding: Unfolding, position: Size) -> List<Finding> {
  claim checks_offset(message, unfolding, result, position)
  claim every finding in result { finding.choice == position }

  choice = message.choices[position]
  numbers = coverage.numbers_below_zero(unfolding, position, choice.rule)
  first = numbers.first() else return []
  listing = list_all(numbers)
  [
    Finding {
      severity: :warning,
      title: "Below zero: {listed(listing.ranges())} in {name_of(message, choice)}",
      detail: if numbers.size == 1 {
        "The offset takes it below zero, so it needs an exact branch."
      } else {
        "The offset takes them below zero, so they need exact branches."
      },
      spots: [
        Spot {
          label: "{choice.variable} = {first}",
          destination: :row(:sentence(unfolding.example_with(position, choice.variable, first))),
        },
      ],
      choice: position,
      below_zero: listing,
    },
  ]
}

fn copied_forms(message: Message, sentences: [Sentence], position: Size) -> List<Finding> {
  claim every finding in result { finding.below_zero is none }
  claim message.choices[position].takes_number() or every it in result { it.severity == :note }

  choice = message.choices[position]
  copies = copies_in(message, sentences, position)
  if copies.is_empty() { return [] }
  labels = copies.map(it => it.key.label())

  // A select's word may be spelled like a category.
  needs_own_noun = choice.takes_number() and (labels.has("two") or labels.has("few"))
  [
    Finding {
      severity: if needs_own_noun { :warning } else { :note },
      title: "Same as other: {listed(labels)} in {name_of(message, choice)}",
      detail: if needs_own_noun {
        "Two takes a dual noun and few a plural one, where other takes a singular."
      } else {
        "That can be right. Check that it isn't a copy that nobody reworded."
      },
      spots: copies.map(it => Spot {
        label: it.key.label(),
        destination: :row(:sentence(sentences[it.through[0]].example)),
      }),
      tag: "same as other",
      paths: copies.flat_map(it => it.through.map(at => sentences[at].path())),
    },
  ]
}

fn unreachable(message: Message, dead: DeadBranch) -> Finding {
  key = message.key(dead.id)
  is_required = key == other and dead.reason != :duplicate
  trail = spots.trail_to(message, dead.id.choice, key)
  Finding {
    severity: if is_required { :note } else { :warning },
    title: "Unreachable: {trail}",
    detail: explain(message, dead)
      + if is_required { " ICU requires an other all the same." } else { "" },
    spots: [Spot { label: trail, destination: :row(:dead(dead.id)) }],
  }
}

pub fn explain(message: Message, dead: DeadBranch) -> Text {
  label = message.key(dead.id).label()
  match dead.reason {
    :duplicate => "An earlier branch is also called {label}, and the first one wins."
    :not_a_category if label.to_int() is not none =>
      "An exact number needs an equals sign: ={label}."
    :not_a_category => "“{label}” isn't zero, one, two, few, many or other."
    :uncountable => "No whole number from 0 up matches {label}."
    :not_an_ordinal => "Every Arabic ordinal is in the category other."
    :beaten_by_exact => "Exact branches take every number that {label} would get."
    :shut_out => "Its values have all gone another way before they get here."
  }
}

fn finding_of(message: Message, sentences: [Sentence], discrepancy: Discrepancy) -> Finding {
  claim result.below_zero is none
  claim every at in 0..sentences.size {
    if discrepancy.kind == :no_plural and discrepancy.odd.has(at) {
      names_dropped_plural(result, discrepancy.name, sentences[at])
    }
  }

  name = "\{{discrepancy.name}}"
  share = "{discrepancy.odd.size} of {sentences.size} sentences"
  (severity, title, detail, tag) = match discrepancy.kind {
    :vanishes =>
      (Severity.warning, "{name} vanishes from {share}", "Other sentences show it.", "no {name}")
    :rare => (
      :warning,
      "{name} is only in {share}",
      "It may be misspelled, or lost from the rest.",
      "rare {name}",
    )
    :spelled_out => (
      :note,
      "{name} isn't shown in {share}",
      "Each is for just one number, which Arabic often spells out.",
      "",
    )
    :no_plural => (
      :warning,
      "No plural on {discrepancy.name} in {share}",
      "Other sentences choose a form for it, but here every number gets the same wording.",
      "no plural on {discrepancy.name}",
    )
    :lost => (
      :warning,
      "{name} is lost from {share}",
      "The English shows it for the same values.",
      "no {name}",
    )
    :differs => (
      :warning,
      "{name} differs from the English in {share}",
      "The Arabic shows a number that the English doesn't. Compare their offsets.",
      "{name} differs",
    )
    :unknown => (
      :warning,
      "{name} isn't in the English",
      "It may be misspelled, and the app may not pass it.",
      "",
    )
    :not_chosen_on => (
      :warning,
      "Only the English chooses on {discrepancy.name}",
      "The Arabic has the same wording whatever its value.",
      "",
    )
    :left_out =>
      (:note, "{name} is left out of {share}, as in the English", "Other sentences show it.", "")
  }

  Finding {
    severity,
    title,
    detail,
    spots: spots_for(message, sentences, discrepancy.odd, examples: discrepancy.examples),
    tag,
    paths: discrepancy.odd.map(at => sentences[at].path()),
  }
}

fn stray_signs(message: Message, sentences: [Sentence]) -> List<Finding> {
  claim every finding in result { finding.below_zero is none }

  odd = with_stray_sign(sentences)
  if odd.is_empty() { return [] }
  [
    Finding {
      severity: :warning,
      title: "A # is printed as it is",
      detail: "ICU only puts the count in place of a # that's directly in a plural. Inside a select, write the variable's name in braces.",
      spots: spots_for(message, sentences, odd),
      tag: "bare #",
      paths: odd.map(at => sentences[at].path()),
    },
  ]
}

pub fn refused(english: Str, refusal: Refusal) -> Finding {
  var spots = List<Spot>()
  if refusal.span is some(span) {
    place = scan.position(english, span.start)
    spots.push(Spot {
      label: "line {place.line}, column {place.column}",
      destination: :english_source(span.start),
    })
  }

  Finding {
    severity: :error,
    title: "The English can't be compared",
    detail: refusal.reason,
    spots,
  }
}

pub fn listed(words: [Text]) -> Text {
  claim every word in words { result.contains(word) }

  if words.size < 2 { return words.join("") }
  "{words[..words.size - 1].join(", ")} and {words[words.size - 1]}"
}

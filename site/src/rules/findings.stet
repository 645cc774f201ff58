// What a reviewer should know about a message, in plain words and with the worst first.
import scan
import ./choosing { Key, counts_below_zero, other }
import ./comparison { Refusal }
import ./coverage { DeadBranch }
import ./discrepancies { Discrepancy }
import ./genders { Pair, is_feminine, is_masculine }
import ./message { Message }
import ./reading { Step }
import ./samples { Listing, list_all }
import ./spots { Spot, name_of, spots_for }
import ./unfolding { Sentence, Unfolding, arrives, steps_in }

pub type Severity = error | warning | note

pub data Finding {
  severity: Severity,
  title: Text,
  detail: Text,
  spots: List<Spot>,
  // The tree shows `tag` beside the sentences that have these paths.
  tag: Text = "",
  paths: List<Text> = [],
  // The choice that lacks some branches: those of `lacks`, or exact ones for `below_zero`.
  choice: Size? = none,
  below_zero: Listing? = none,
  lacks: List<Key> = [],
  // Whether that choice has an `other` for them to start as copies of.
  can_add: Bool = false,
}

// Whether a finding says that a choice lacks a key, and names the key in its title. Only a select's
// word may be a mere note.
pub spec fn reports(finding: Finding, message: Message, position: Size, key: Key) -> Bool {
  choice = message.choices.get(position) else return false
  finding.choice == position
    and finding.lacks.has(key)
    and finding.title.contains(key.label())
    and if key == other and not choice.rule.keys.has(other) {
      finding.severity == :error
    } else {
      finding.severity == :warning
        or (choice.rule.kind == :select and may_fall_back(message, choice.variable, key))
    }
}

// A feminine never may. Nor may a word that only the English lists, unless it's a masculine.
pub spec fn may_fall_back(message: Message, variable: Str, key: Key) -> Bool {
  (every pair: Pair { key != :word(pair.feminine) })
    and ((any pair: Pair { key == :word(pair.masculine) }) or any choice in message.choices {
      choice.variable == variable and choice.rule.keys.has(key)
    })
}

pub spec fn is_reported(message: Message, findings: [Finding], step: Step) -> Bool {
  any finding in findings { reports(finding, message, step.choice, step.route.wanted) }
}

// ICU refuses a choice that has no `other`, even if no value would ask for it.
pub spec fn checks_other(message: Message, findings: [Finding], position: Int) -> Bool {
  choice = message.choices.get(position) else return true
  choice.rule.keys.has(other)
    or any finding in findings { finding.severity == :error and finding.choice == position }
}

// Only an `other`, which has to stay, may be a mere note.
pub spec fn is_flagged(message: Message, findings: [Finding], dead: DeadBranch) -> Bool {
  any finding in findings {
    finding.spots.any(spot => spot.target == :dead(dead.id))
      and (finding.severity == :warning
        or message.choices.get(dead.id.choice)?.rule.keys.get(dead.id.branch) == other)
  }
}

pub spec fn names_below_zero(finding: Finding, position: Int, count: Int) -> Bool {
  finding.choice == position and finding.below_zero is some(numbers) and numbers.shows(count)
}

// Whether the findings name just the samples that count below zero in a choice, as a thing to fix.
pub spec fn checks_offset(
  message: Message,
  unfolding: Unfolding,
  findings: [Finding],
  position: Int,
) -> Bool {
  choice = message.choices.get(position) else return true
  every count: Int {
    if counts_below_zero(choice.rule, count) and arrives(unfolding, position, count) {
      any finding in findings {
        finding.severity == :warning and names_below_zero(finding, position, count)
      }
    } else {
      every finding in findings { not names_below_zero(finding, position, count) }
    }
  }
}

pub spec fn names_dropped_plural(finding: Finding, name: Str, sentence: Sentence) -> Bool {
  finding.severity == :warning
    and finding.title.starts_with("No plural on {name} in ")
    and finding.paths.has(sentence.path())
}

pub fn findings_for(
  message: Message,
  unfolding: Unfolding,
  dead: [DeadBranch],
  discrepancies: [Discrepancy],
) -> List<Finding> {
  claim every step in steps_in(unfolding) {
    if step.choice < message.choices.size and step.route.landing is not :own(_) {
      is_reported(message, result, step)
    }
  }

  claim every position in 0..message.choices.size { checks_other(message, result, position) }
  claim every position in 0..message.choices.size {
    checks_offset(message, unfolding, result, position)
  }

  claim every branch in dead { is_flagged(message, result, branch) }
  claim every it in discrepancies {
    every at in 0..unfolding.sentences.size {
      if it.kind == :no_plural and it.odd.has(at) {
        any finding in result {
          names_dropped_plural(finding, it.name, unfolding.sentences[at])
        }
      }
    }
  }

  steps = unfolding.steps()
  sentences = unfolding.sentences
  var findings = List<Finding>()
  for position in 0..message.choices.size {
    invariant every step in steps {
      if step.choice < position and step.route.landing is not :own(_) {
        is_reported(message, findings, step)
      }
    }

    invariant every done in 0..position { checks_other(message, findings, done) }
    invariant every done in 0..position { checks_offset(message, unfolding, findings, done) }
    invariant every finding in findings {
      finding.below_zero is none or (finding.choice is some(done) and done < position)
    }

    keys = coverage.missing_keys(steps, position).sorted_by(key => key.rank())
    findings.append(missing_forms(message, unfolding, position, keys))
    findings.append(below_zero(message, unfolding, position))
    findings.append(copied_forms(message, sentences, position))
  }

  findings.append(dead.map(branch => unreachable(message, branch)))
  for it in discrepancies { findings.push(finding_of(message, sentences, it)) }

  findings.append(stray_signs(message, sentences))
  findings.sorted_by(finding => Int(finding.severity))
}

fn missing_forms(
  message: Message,
  unfolding: Unfolding,
  position: Size,
  keys: [Key],
) -> List<Finding> {
  claim every key in keys {
    any finding in result { reports(finding, message, position, key) }
  }

  claim checks_other(message, result, position)
  claim every finding in result { finding.below_zero is none }

  if message.choices[position].rule.keys.has(other) {
    return if keys.is_empty() { [] } else { [missing(message, unfolding, position, keys)] }
  }

  asked_for = keys.filter(key => key == other)
  no_other = Finding {
    severity: :error,
    title: missing_title(message, position, [other]),
    detail: "ICU refuses the whole message without one, since there's nothing to fall back to.",
    spots: spots_asking(unfolding, position, asked_for),
    choice: position,
    lacks: asked_for,
  }

  rest = keys.filter(key => key != other)
  if rest.is_empty() { [no_other] } else { [no_other, missing(message, unfolding, position, rest)] }
}

fn missing(message: Message, unfolding: Unfolding, position: Size, keys: [Key]) -> Finding {
  claim every key in keys {
    reports(result, message, position, key)
      or (key == other and not message.choices[position].rule.keys.has(other))
  }

  choice = message.choices[position]
  has_other = choice.rule.keys.has(other)
  is_needed = choice.takes_number() or keys.any(key => needs_wording(message, choice.variable, key))
  Finding {
    severity: if is_needed { :warning } else { :note },
    title: missing_title(message, position, keys),
    detail: if has_other {
      "{if keys.size == 1 { "It falls" } else { "They fall" }} back to the wording of other."
    } else {
      "There's no other to fall back to either."
    },
    spots: spots_asking(unfolding, position, keys),
    choice: position,
    lacks: keys,
    can_add: has_other,
  }
}

fn needs_wording(message: Message, variable: Str, key: Key) -> Bool {
  is_listed = message.choices.any(it => it.variable == variable and it.rule.keys.has(key))
  is_feminine(key) or not (is_listed or is_masculine(key))
}

fn missing_title(message: Message, position: Size, keys: [Key]) -> Text {
  claim every key in keys { result.contains(key.label()) }

  "Missing {listed(keys.map(key => key.label()))} in {name_of(message, message.choices[position])}"
}

fn spots_asking(unfolding: Unfolding, position: Size, keys: [Key]) -> List<Spot> {
  keys.map(key => Spot {
    label: key.label(),
    target: :sentence(unfolding.example_for(position, key)),
  })
}

fn below_zero(message: Message, unfolding: Unfolding, position: Size) -> List<Finding> {
  claim checks_offset(message, unfolding, result, position)
  claim every finding in result { finding.choice == position }

  choice = message.choices[position]
  numbers = coverage.numbers_below_zero(unfolding, position, choice.rule)
  first = numbers.first() else return []
  listing = list_all(numbers)
  [
    Finding {
      severity: :warning,
      title: "Below zero: {listed(listing.ranges())} in {name_of(message, choice)}",
      detail: if numbers.size == 1 {
        "The offset takes it below zero, so it needs an exact branch."
      } else {
        "The offset takes them below zero, so they need exact branches."
      },
      spots: [
        Spot {
          label: "{choice.variable} = {first}",
          target: :sentence(unfolding.example_with(position, choice.variable, first)),
        },
      ],
      choice: position,
      below_zero: listing,
    },
  ]
}

// A form that was copied from `other` and never reworded hides a fallback.
fn copied_forms(message: Message, sentences: [Sentence], position: Size) -> List<Finding> {
  claim every finding in result { finding.below_zero is none }
  claim message.choices[position].takes_number() or every it in result { it.severity == :note }

  choice = message.choices[position]
  original = choice.rule.keys.find(other) else return []
  wording = message.text_of(choice.branches[original].wording)
  var copies = Map<Size, List<Size>>()
  for branch, key in choice.rule.keys {
    if message.text_of(choice.branches[branch].wording) != wording { continue }
    if should_differ(message, choice.variable, key) { copies[branch] = [] }
  }

  if copies.is_empty() { return [] }
  for at, sentence in sentences {
    step = sentence.reading.steps.first_where(it => it.choice == position) else continue
    branch = step.route.branch() else continue
    if edit copies.get(branch) is some(through) { through.push(at) }
  }

  var spots = List<Spot>(), paths = List<Text>(), labels = List<Text>()
  for branch, through in copies {
    first = through.first() else continue
    label = choice.rule.keys[branch].label()
    labels.push(label)
    spots.push(Spot { label, target: :sentence(sentences[first].example) })
    paths.append(through.map(at => sentences[at].path()))
  }

  if spots.is_empty() { return [] }

  // A select's word may be spelled like a category.
  needs_own_noun = choice.takes_number() and (labels.has("two") or labels.has("few"))
  [
    Finding {
      severity: if needs_own_noun { :warning } else { :note },
      title: "Same as other: {listed(labels)} in {name_of(message, choice)}",
      detail: if needs_own_noun {
        "Two takes a dual noun and few a plural one, where other takes a singular."
      } else {
        "That can be right. Check that it isn't a copy that nobody reworded."
      },
      spots,
      tag: "same as other",
      paths,
    },
  ]
}

// Whether a branch is expected to be worded unlike `other`, which serves as the masculine.
fn should_differ(message: Message, variable: Str, key: Key) -> Bool {
  if key is :category(_) { return key != other }
  is_in_english = message.partners.any(it => it.variable == variable and it.rule.keys.has(key))
  is_feminine(key) or (key is :word(_) and is_in_english and not is_masculine(key))
}

fn unreachable(message: Message, dead: DeadBranch) -> Finding {
  key = message.key(dead.id)
  is_required = key == other and dead.reason != :duplicate
  trail = spots.trail_to(message, dead.id.choice, key)
  Finding {
    severity: if is_required { :note } else { :warning },
    title: "Unreachable: {trail}",
    detail: explain(message, dead)
      + if is_required { " ICU requires an other all the same." } else { "" },
    spots: [Spot { label: trail, target: :dead(dead.id) }],
  }
}

pub fn explain(message: Message, dead: DeadBranch) -> Text {
  label = message.key(dead.id).label()
  match dead.reason {
    :duplicate => "An earlier branch is also called {label}, and the first one wins."
    :not_a_category if label.to_int() is not none =>
      "An exact number needs an equals sign: ={label}."
    :not_a_category => "“{label}” isn't zero, one, two, few, many or other."
    :uncountable => "No whole number from 0 up matches {label}."
    :not_an_ordinal => "Every Arabic ordinal is in the category other."
    :beaten_by_exact => "Exact branches take every number that {label} would get."
    :shut_out => "Its values have all gone another way before they get here."
  }
}

fn finding_of(message: Message, sentences: [Sentence], discrepancy: Discrepancy) -> Finding {
  claim result.below_zero is none
  claim every at in 0..sentences.size {
    if discrepancy.kind == :no_plural and discrepancy.odd.has(at) {
      names_dropped_plural(result, discrepancy.name, sentences[at])
    }
  }

  name = "\{{discrepancy.name}}"
  share = "{discrepancy.odd.size} of {sentences.size} sentences"
  (severity, title, detail, tag) = match discrepancy.kind {
    :vanishes =>
      (Severity.warning, "{name} vanishes from {share}", "Other sentences show it.", "no {name}")
    :rare => (
      :warning,
      "{name} is only in {share}",
      "It may be misspelled, or lost from the rest.",
      "rare {name}",
    )
    :spelled_out => (
      :note,
      "{name} isn't shown in {share}",
      "Each is for just one number, which Arabic often spells out.",
      "",
    )
    :no_plural => (
      :warning,
      "No plural on {discrepancy.name} in {share}",
      "Other sentences choose a form for it, but here every number gets the same wording.",
      "no plural on {discrepancy.name}",
    )
    :lost => (
      :warning,
      "{name} is lost from {share}",
      "The English shows it for the same values.",
      "no {name}",
    )
    :differs => (
      :warning,
      "{name} differs from the English in {share}",
      "The Arabic shows a number that the English doesn't. Compare their offsets.",
      "{name} differs",
    )
    :unknown => (
      :warning,
      "{name} isn't in the English",
      "It may be misspelled, and the app may not pass it.",
      "",
    )
    :not_chosen_on => (
      :warning,
      "Only the English chooses on {discrepancy.name}",
      "The Arabic has the same wording whatever its value.",
      "",
    )
    :left_out =>
      (:note, "{name} is left out of {share}, as in the English", "Other sentences show it.", "")
  }

  Finding {
    severity,
    title,
    detail,
    spots: spots_for(message, sentences, discrepancy.odd, examples: discrepancy.examples),
    tag,
    paths: discrepancy.odd.map(at => sentences[at].path()),
  }
}

fn stray_signs(message: Message, sentences: [Sentence]) -> List<Finding> {
  claim every finding in result { finding.below_zero is none }

  var odd = List<Size>()
  for at, sentence in sentences {
    if sentence.reading.pieces.has(:stray_sign) { odd.push(at) }
  }

  if odd.is_empty() { return [] }
  [
    Finding {
      severity: :warning,
      title: "A # is printed as it is",
      detail: "ICU only puts the count in place of a # that's directly in a plural. Inside a select, write the variable's name in braces.",
      spots: spots_for(message, sentences, odd),
      tag: "bare #",
      paths: odd.map(at => sentences[at].path()),
    },
  ]
}

pub fn refused(english: Str, refusal: Refusal) -> Finding {
  var spots = List<Spot>()
  if refusal.span is some(span) {
    place = scan.position(english, span.start)
    spots.push(Spot {
      label: "line {place.line}, column {place.column}",
      target: :english_source(span.start),
    })
  }

  Finding {
    severity: :error,
    title: "The English can't be compared",
    detail: refusal.reason,
    spots,
  }
}

pub fn listed(words: [Text]) -> Text {
  claim every word in words { result.contains(word) }

  if words.size < 2 { return words.join("") }
  "{words[..words.size - 1].join(", ")} and {words[words.size - 1]}"
}

// What the claims mean when they say that something is reported.
part of findings

// Whether a finding says that a choice lacks a key, and names the key in its title. Only a select's
// word may be a mere note.
pub spec fn reports(finding: Finding, message: Message, position: Size, key: Key) -> Bool {
  choice = message.choices.get(position) else return false
  finding.choice == position
    and finding.lacks.has(key)
    and finding.title.contains(key.label())
    and if key == other and not choice.rule.keys.has(other) {
      finding.severity == :error
    } else {
      finding.severity == :warning
        or (choice.rule.kind == :select and may_fall_back(message, choice.variable, key))
    }
}

// A feminine never may. Nor may a word that only the English lists, unless it's a masculine.
pub spec fn may_fall_back(message: Message, variable: Str, key: Key) -> Bool {
  (every words: GenderWords { key != :word(words.feminine) })
    and ((any words: GenderWords { key == :word(words.masculine) })
      or any choice in message.choices {
        choice.variable == variable and choice.rule.keys.has(key)
      })
}

pub spec fn is_reported(message: Message, findings: [Finding], step: Step) -> Bool {
  any finding in findings { reports(finding, message, step.choice, step.route.wanted) }
}

// ICU refuses a choice that has no `other`, even if no value would ask for it.
pub spec fn checks_other(message: Message, findings: [Finding], position: Int) -> Bool {
  choice = message.choices.get(position) else return true
  choice.rule.keys.has(other)
    or any finding in findings { finding.severity == :error and finding.choice == position }
}

// Only an `other`, which has to stay, may be a mere note.
pub spec fn is_flagged(message: Message, findings: [Finding], dead: DeadBranch) -> Bool {
  any finding in findings {
    finding.spots.any(spot => spot.destination == :row(:dead(dead.id)))
      and (finding.severity == :warning
        or message.choices.get(dead.id.choice)?.rule.keys.get(dead.id.branch) == other)
  }
}

pub spec fn names_below_zero(finding: Finding, position: Int, count: Int) -> Bool {
  finding.choice == position and finding.below_zero is some(numbers) and numbers.shows(count)
}

// Whether the findings name just the representatives that count below zero in a choice, as a thing
// to fix.
pub spec fn checks_offset(
  message: Message,
  unfolding: Unfolding,
  findings: [Finding],
  position: Int,
) -> Bool {
  choice = message.choices.get(position) else return true
  every count: Int {
    if counts_below_zero(choice.rule, count) and arrives(unfolding, position, count) {
      any finding in findings {
        finding.severity == :warning and names_below_zero(finding, position, count)
      }
    } else {
      every finding in findings { not names_below_zero(finding, position, count) }
    }
  }
}

pub spec fn names_dropped_plural(finding: Finding, name: Str, sentence: Sentence) -> Bool {
  finding.severity == :warning
    and finding.title.starts_with("No plural on {name} in ")
    and finding.paths.has(sentence.path())
}

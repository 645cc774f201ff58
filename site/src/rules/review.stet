// All that the page knows about one message, and its English if it has any.
import ./choosing { counts_below_zero }
import ./comparison { Comparison, Refusal, compare, is_comparison }
import ./coverage { DeadBranch, is_dead, is_entered, lists }
import ./differences { differences }
import ./dropped_plurals { dropped_plurals, drops_plural }
import ./findings {
  Finding, checks_offset, checks_other, is_flagged, is_reported, names_below_zero,
  names_dropped_plural,
}
import ./genders { GenderWords }
import ./message { BranchId, Message }
import ./parser
import ./placeholders { uneven_placeholders }
import ./reading {
  Step, Values, branches_agree, follow, have_same_branches, is_shown, is_whole_path, paths_agree,
  takes_branches, value_of,
}
import ./tokens { Mistake }
import ./unfolding {
  TooTangled, Unfolding, are_possible, arrives, fits, is_complete, is_true, is_true_limb, steps_in,
  unfold,
}

pub type English = blank | refused(Refusal) | compared(Comparison)

pub type Review {
  pub readonly message: Message,
  pub readonly english: English,
  pub readonly unfolding: Unfolding,
  pub readonly dead: List<DeadBranch>,
  pub readonly findings: List<Finding>,
}
  claim is_true(@message, @unfolding) and is_complete(@message, @unfolding)
  claim if @english is :compared(it) { is_comparison(@message, @unfolding.sentences, it) }
  claim every id: BranchId {
    lists(@dead, id) == is_dead(@message, steps_in(@unfolding), id)
  }
  claim every step in steps_in(@unfolding) {
    step.route.landing is :own(_) or is_reported(@message, @findings, step)
  }
  claim every position in 0..@message.choices.size { checks_other(@message, @findings, position) }
  claim every position in 0..@message.choices.size {
    checks_offset(@message, @unfolding, @findings, position)
  }
  claim every branch in @dead { is_flagged(@message, @findings, branch) }
  claim every name: Text {
    every at in 0..@unfolding.sentences.size {
      if drops_plural(@message, @unfolding.sentences, at, name) {
        any finding in @findings {
          names_dropped_plural(finding, name, @unfolding.sentences[at])
        }
      }
    }
  }

pub fn Review.english_message(self) -> read Message? {
  :compared(comparison) = @english else return none
  comparison.english
}

pub type Outcome = blank | unreadable(Mistake) | too_tangled | reviewed(Review)

pub fn review(source: Str, english: Str = "") -> Outcome {
  if source.is_blank() { return :blank }
  arabic = parser.parse(source) catch mistake { return :unreadable(mistake) }
  (message, unfolding, beside) = unfold_with(arabic, english) catch _ { return :too_tangled }
  dead = coverage.dead_branches(message, unfolding.steps())
  discrepancies = if beside is :compared(comparison) {
    differences(message, unfolding.sentences, comparison)
  } else {
    uneven_placeholders(message, unfolding.sentences)
  }

  dropped = dropped_plurals(message, unfolding.sentences)
  var found = findings.findings_for(message, unfolding, dead, dropped + discrepancies)
  if beside is :refused(refusal) { found.insert(0, findings.refused(english, refusal)) }
  :reviewed(Review { message, english: beside, unfolding, dead, findings: found })
}

// Unfolds the Arabic beside the English, or alone if that's blank or refused.
fn unfold_with(arabic: Message, english: Str) -> (Message, Unfolding, English) fails TooTangled {
  claim if succeeds {
    result.0.parts == arabic.parts and result.0.choices == arabic.choices
  }

  claim if succeeds { is_true(result.0, result.1) }
  claim if succeeds and result.2 is not :compared(_) { result.0 == arabic }

  if english.is_blank() { return (arabic, unfold(arabic), :blank) }
  (message, unfolding, comparison) = compare(arabic, english) catch refusal {
    return (arabic, unfold(arabic), :refused(refusal))
  }

  (message, unfolding, :compared(comparison))
}

// Whatever an app passes, the tree has its sentence, and a limb for each step on the way.
pub proof fn no_step_is_left_out(found: Review, values: Values, steps: [Step]) {
  require are_possible(found.message, values) and is_whole_path(found.message, values, steps)
  claim any sentence in found.unfolding.sentences { sentence.reading.steps == steps }
  claim every step in steps { steps_in(found.unfolding).has(step) }

  prove every sentence in found.unfolding.sentences {
    if is_whole_path(found.message, values, sentence.reading.steps) {
      sentence.reading.steps == steps
    }
  } by {
    paths_agree(found.message, values, sentence.reading.steps, steps)
  }
}

// Whatever an app passes, a step that lacks its branch is among the findings. So the page never
// says that there's nothing to fix while some number gets the wrong form.
pub proof fn no_fallback_goes_unreported(found: Review, values: Values, steps: [Step]) {
  require are_possible(found.message, values) and is_whole_path(found.message, values, steps)
  claim every step in steps {
    step.route.landing is :own(_) or is_reported(found.message, found.findings, step)
  }

  claim if found.findings.all(finding => finding.severity == :note) {
    every step in steps {
      step.route.landing is :own(_) or found.message.choices[step.choice].rule.kind == :select
    }
  }

  no_step_is_left_out(found, values, steps)
}

// The harm to rule out is a message that's signed off with no wording for women. A select that gets
// a feminine word either has a branch for it, or has a row in the tree and a thing to fix.
pub proof fn no_feminine_goes_unreported(
  found: Review,
  values: Values,
  steps: [Step],
  words: GenderWords,
) {
  require are_possible(found.message, values) and is_whole_path(found.message, values, steps)
  claim every step in steps {
    choice = found.message.choices[step.choice]
    if value_of(values, choice.variable) == :word(words.feminine)
        and not choice.rule.keys.has(:word(words.feminine)) {
      steps_in(found.unfolding).has(step) and any finding in found.findings {
        finding.severity == :warning
          and finding.choice == step.choice
          and finding.title.contains(words.feminine)
      }
    }
  }

  no_step_is_left_out(found, values, steps)
}

// The harm to rule out is a message that's signed off though some readers get one form for every
// number. If any values meet a choice on a count, any others that show it and meet none have their
// sentence named by a thing to fix, unless it has a gap.
pub proof fn no_dropped_plural_goes_unreported(
  found: Review,
  values: Values,
  steps: [Step],
  counted_values: Values,
  counted_steps: [Step],
  at: Int,
) {
  require are_possible(found.message, values) and is_whole_path(found.message, values, steps)
  require are_possible(found.message, counted_values)
    and is_whole_path(found.message, counted_values, counted_steps)
  require 0 <= at < counted_steps.size

  spec choice = found.message.choices[counted_steps[at].choice]

  require choice.rule.kind != :select and is_shown(found.message, steps, choice.variable)
  require every step in steps {
    found.message.choices[step.choice].variable != choice.variable
      and step.route.landing != :nowhere
  }

  spec sentences = found.unfolding.sentences

  claim any sentence in sentences { sentence.reading.steps == steps }
  claim every row in 0..sentences.size {
    if sentences[row].reading.steps == steps and sentences[row].path() returns _ {
      any finding in found.findings {
        names_dropped_plural(finding, choice.variable, sentences[row])
      }
    }
  }

  no_step_is_left_out(found, values, steps)
  no_step_is_left_out(found, counted_values, counted_steps)
}

// The harm to rule out is a reader who's told of "-1 others". Whatever an app passes, a number that
// counts below zero in any choice that it meets is named by a thing to fix about that choice.
pub proof fn no_count_below_zero_goes_unreported(
  found: Review,
  values: Values,
  steps: [Step],
  at: Int,
) {
  require are_possible(found.message, values) and is_whole_path(found.message, values, steps)
  require 0 <= at < steps.size

  spec choice = found.message.choices[steps[at].choice]

  claim if value_of(values, choice.variable) is :number(count)
      and counts_below_zero(choice.rule, count) {
    any finding in found.findings {
      finding.severity == :warning and names_below_zero(finding, steps[at].choice, count)
    }
  }

  no_step_is_left_out(found, values, steps)
  prove any limb in found.unfolding.limbs { limb.steps == steps[..at + 1] }
  prove fits(found.message, steps[..at + 1], choice.variable, value_of(values, choice.variable))
  prove if value_of(values, choice.variable) is :number(count)
      and counts_below_zero(choice.rule, count) {
    arrives(found.unfolding, steps[at].choice, count)
  }
}

// The opposite harm is a translator who's sent to write a branch that nobody needs. A number that's
// named takes every step on some way to its choice, and counts below zero there.
pub proof fn named_counts_are_below_zero(
  found: Review,
  finding: Finding,
  position: Size,
  count: Int,
) {
  require position < found.message.choices.size
  require found.findings.has(finding) and names_below_zero(finding, position, count)

  spec choice = found.message.choices[position]

  claim counts_below_zero(choice.rule, count)
  claim any limb in found.unfolding.limbs {
    is_true_limb(found.message, limb)
      and limb.steps.last()?.choice == position
      and fits(found.message, limb.steps, choice.variable, :number(count))
  }
}

// The harm to rule out is a reviewer who deletes wording that some reader would have got.
pub proof fn dead_wording_is_never_used(found: Review, values: Values, steps: [Step]) {
  require are_possible(found.message, values) and is_whole_path(found.message, values, steps)
  claim every dead in found.dead { not is_entered(steps, dead.id) }

  no_step_is_left_out(found, values, steps)
}

// The opposite harm is wording that passes for live, though nobody can get it. A branch that isn't
// listed has an example that reaches it, unless the branch around it has none either.
pub proof fn other_wording_has_an_example(found: Review, id: BranchId) {
  require id.choice < found.message.choices.size

  spec choice = found.message.choices[id.choice]

  require id.branch < choice.branches.size and not lists(found.dead, id)
  require if choice.parent is some(parent) { is_entered(steps_in(found.unfolding), parent) }

  claim any limb in found.unfolding.limbs {
    is_true_limb(found.message, limb) and is_entered(limb.steps, id)
  }
}

// The harm to rule out is a reviewer who never sees some English that her Arabic has to say.
// Whatever an app passes, its English wording is under the Arabic sentence that it reaches.
pub proof fn no_english_is_left_out(
  found: Review,
  comparison: Comparison,
  values: Values,
  arabic: [Step],
  english: [Step],
) {
  require identical(found.english, English.compared(comparison))
    and are_possible(found.message, values)
  require is_whole_path(found.message, values, arabic)
  require is_whole_path(comparison.english, values, english)
  claim any at in 0..found.unfolding.sentences.size {
    found.unfolding.sentences[at].reading.steps == arabic
      and any it in comparison.pairings[at] { have_same_branches(it.english.steps, english) }
  }

  no_step_is_left_out(found, values, arabic)
  prove every at in 0..comparison.pairings.size {
    every it in comparison.pairings[at] {
      if takes_branches(comparison.english, values, it.english.steps) {
        have_same_branches(it.english.steps, english)
      }
    }
  } by {
    branches_agree(comparison.english, values, it.english.steps, english)
  }
}

// The opposite harm is Arabic that's judged by English which none of its readers would get.
pub proof fn no_english_is_made_up(found: Review, comparison: Comparison, at: Size) {
  require identical(found.english, English.compared(comparison)) and at < comparison.pairings.size
  claim every it in comparison.pairings[at] {
    are_possible(found.message, it.example)
      and it.english == follow(comparison.english, it.example)
      and is_whole_path(found.message, it.example, found.unfolding.sentences[at].reading.steps)
  }
}

// Any values at all take the same Arabic steps, with the English beside it or without.
pub proof fn english_changes_no_wording(
  arabic: Message,
  english: Message,
  values: Values,
  steps: [Step],
) {
  claim is_whole_path(arabic.beside(english), values, steps) == is_whole_path(arabic, values, steps)
}

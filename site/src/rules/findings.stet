// What a reviewer should know about a message, with the worst first. Each search has its own file:
// coverage, copies, placeholders, dropped_plurals and differences.
import scan
import ./choosing { Key, counts_below_zero, other }
import ./comparison { Refusal }
import ./copies { copies_in }
import ./coverage { DeadBranch }
import ./discrepancies { Discrepancy }
import ./genders { GenderWords, is_feminine, is_masculine }
import ./listing { Listing, list_all }
import ./message { Message }
import ./placeholders { with_stray_sign }
import ./reading { Step }
import ./spots { Spot, name_of, spots_for }
import ./unfolding { Sentence, Unfolding, arrives, steps_in }

part finding_specs
part finding_words

pub type Severity = error | warning | note

pub data Finding {
  severity: Severity,
  title: Text,
  detail: Text,
  spots: List<Spot>,
  // The tree shows `tag` beside the sentences that have these paths.
  tag: Text = "",
  paths: List<Text> = [],
  // The choice that lacks some branches: those of `lacks`, or exact ones for `below_zero`.
  choice: Size? = none,
  below_zero: Listing? = none,
  lacks: List<Key> = [],
  // Whether that choice has an `other` for them to start as copies of.
  can_add: Bool = false,
}

pub fn findings_for(
  message: Message,
  unfolding: Unfolding,
  dead: [DeadBranch],
  discrepancies: [Discrepancy],
) -> List<Finding> {
  claim every step in steps_in(unfolding) {
    if step.choice < message.choices.size and step.route.landing is not :own(_) {
      is_reported(message, result, step)
    }
  }

  claim every position in 0..message.choices.size { checks_other(message, result, position) }
  claim every position in 0..message.choices.size {
    checks_offset(message, unfolding, result, position)
  }

  claim every branch in dead { is_flagged(message, result, branch) }
  claim every it in discrepancies {
    every at in 0..unfolding.sentences.size {
      if it.kind == :no_plural and it.odd.has(at) {
        any finding in result {
          names_dropped_plural(finding, it.name, unfolding.sentences[at])
        }
      }
    }
  }

  steps = unfolding.steps()
  sentences = unfolding.sentences
  var findings = List<Finding>()
  for position in 0..message.choices.size {
    invariant every step in steps {
      if step.choice < position and step.route.landing is not :own(_) {
        is_reported(message, findings, step)
      }
    }

    invariant every done in 0..position { checks_other(message, findings, done) }
    invariant every done in 0..position { checks_offset(message, unfolding, findings, done) }
    invariant every finding in findings {
      finding.below_zero is none or (finding.choice is some(done) and done < position)
    }

    keys = coverage.missing_keys(steps, position).sorted_by(key => key.rank())
    findings.append(missing_forms(message, unfolding, position, keys))
    findings.append(below_zero(message, unfolding, position))
    findings.append(copied_forms(message, sentences, position))
  }

  findings.append(dead.map(branch => unreachable(message, branch)))
  for it in discrepancies { findings.push(finding_of(message, sentences, it)) }

  findings.append(stray_signs(message, sentences))
  findings.sorted_by(finding => Int(finding.severity))
}

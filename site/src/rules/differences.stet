// Finds where the Arabic's placeholders and choices differ from the English's.
import ./comparison { Comparison, is_comparison }
import ./discrepancies { Discrepancy, DiscrepancyKind }
import ./message { Message }
import ./pairing { Pairing, is_pairing_for }
import ./reading {
  Reading, Step, Values, branches_agree, is_shown, is_whole_path, same_branches_show_alike,
  value_of,
}
import ./unfolding { Sentence, are_possible }

pub spec fn calls_lost(found: [Discrepancy], name: Str, sentence: Size) -> Bool {
  any it in found {
    it.kind == :lost and it.name == name and it.odd.has(sentence)
  }
}

// Whether a placeholder is called lost from just the sentences that have a pairing which loses it.
pub spec fn has_just_the_losses(
  sentences: [Sentence],
  comparison: Comparison,
  found: [Discrepancy],
) -> Bool {
  sentences.size == comparison.pairings.size and every name: Text {
    every at in 0..sentences.size {
      calls_lost(found, name, at)
        == any it in comparison.pairings[at] { loses(sentences[at], it, name) }
    }
  }
}

pub fn differences(
  message: Message,
  sentences: [Sentence],
  comparison: Comparison,
) -> List<Discrepancy> {
  proved require sentences.size == comparison.pairings.size
  claim has_just_the_losses(sentences, comparison, result)

  found = losses(sentences, comparison)
    + differing_counts(message, comparison)
    + unknown_names(message, comparison)
    + unmade_choices(message, comparison)
    + harmless_absences(sentences, comparison)
  found.filter(it => not it.odd.is_empty())
}

// Finds the sentences that have an odd pairing, and keeps the values of the first in each.
fn search(
  comparison: Comparison,
  name: Str,
  kind: DiscrepancyKind,
  is_odd: fn(Size, Pairing) -> Bool,
) -> Discrepancy {
  claim result.name == name and result.kind == kind
  claim every at in 0..comparison.pairings.size {
    result.odd.has(at) == any it in comparison.pairings[at] { is_odd(at, it) }
  }

  var found = Discrepancy { name, kind, odd: [] }
  for at, pairings in comparison.pairings {
    invariant every done: Size {
      found.odd.has(done)
        == (done < at and any it in comparison.pairings[done] { is_odd(done, it) })
    }

    first = pairings.find_where(it => is_odd(at, it)) else continue
    found.odd.push(at)
    found.examples[at] = pairings[first].example
  }

  found
}

fn gather(comparison: Comparison, names_in: fn(Pairing) -> List<Text>) -> Set<Text> {
  Set.of(comparison.pairings.flat_map(pairings => pairings.flat_map(it => names_in(it))))
}

fn losses(sentences: [Sentence], comparison: Comparison) -> List<Discrepancy> {
  proved require sentences.size == comparison.pairings.size
  claim has_just_the_losses(sentences, comparison, result)

  var found = List<Discrepancy>()
  names = shown_in_english(comparison)
  for name in names {
    invariant every it in found { is_whole_loss(sentences, comparison, it) }
    invariant every done in names {
      _rest.has(done) or any it in found { it.name == done }
    }

    found.push(search(comparison, name, :lost, (at, it) => loses(sentences[at], it, name)))
  }

  found
}

fn shown_in_english(comparison: Comparison) -> Set<Text> {
  claim every name: Text {
    every pairings in comparison.pairings {
      every it in pairings {
        if it.english.shows(name) { result.has(name) }
      }
    }
  }

  gather(comparison, it => it.english.placeholders())
}

spec fn is_whole_loss(sentences: [Sentence], comparison: Comparison, loss: Discrepancy) -> Bool {
  loss.kind == :lost
    and sentences.size == comparison.pairings.size
    and every at in 0..sentences.size {
      loss.odd.has(at) == any it in comparison.pairings[at] { loses(sentences[at], it, loss.name) }
    }
}

fn loses(sentence: Sentence, pairing: Pairing, name: Str) -> Bool {
  pairing.english.shows(name)
    and pairing.arabic.lacks(name)
    and not sentence.is_for_one_number(name)
}

// Each number that's shown is the count less some offset. So if a pairing's example has its numbers
// differ, all of its values do.
fn differing_counts(message: Message, comparison: Comparison) -> List<Discrepancy> {
  claim every it in result { it.kind == :differs }

  message.variables().map(name => search(comparison, name, :differs, (_, it) => differs(it, name)))
}

fn differs(pairing: Pairing, name: Str) -> Bool {
  :number(count) = value_of(pairing.example, name) else return false
  english = numbers_shown(pairing.english, name, count)
  not english.is_empty()
    and numbers_shown(pairing.arabic, name, count).any(it => not english.has(it))
}

// A count that has a format, such as spellout, is drawn as a slot. It's still the count itself.
fn numbers_shown(reading: Reading, name: Str, count: Int) -> List<Int> {
  reading.pieces.filter_map(piece => match piece {
    :number(it, shown) if it == name => some(shown)
    :slot(it) if it == name => some(count)
    else => none
  })
}

fn unknown_names(message: Message, comparison: Comparison) -> List<Discrepancy> {
  claim every it in result { it.kind == :unknown }

  known = comparison.english.names()
  var found = List<Discrepancy>()
  for name in gather(comparison, it => it.arabic.placeholders() + it.arabic.chosen_on(message)) {
    if known.has(name) { continue }
    found.push(search(comparison, name, :unknown, (_, it) => {
      it.arabic.shows(name) or it.arabic.chooses_on(message, name)
    }))
  }

  found
}

fn unmade_choices(message: Message, comparison: Comparison) -> List<Discrepancy> {
  claim every it in result { it.kind == :not_chosen_on }

  english = comparison.english
  made = gather(comparison, it => it.arabic.chosen_on(message))
  var found = List<Discrepancy>()
  for name in gather(comparison, it => it.english.chosen_on(english)) {
    if made.has(name) { continue }
    found.push(
      search(comparison, name, :not_chosen_on, (_, it) => it.english.chooses_on(english, name))
    )
  }

  found
}

// The sentences that lack a placeholder which others show, though they haven't lost it.
fn harmless_absences(sentences: [Sentence], comparison: Comparison) -> List<Discrepancy> {
  claim every it in result { it.kind is :spelled_out | :left_out }

  known = comparison.english.names()
  var found = List<Discrepancy>()
  for name in gather(comparison, it => it.arabic.placeholders()) {
    if not known.has(name) { continue }
    found.push(search(comparison, name, :spelled_out, (at, it) => {
      it.arabic.lacks(name) and sentences[at].is_for_one_number(name)
    }))

    is_in_english = comparison.pairings.map(pairings => pairings.any(it => it.english.shows(name)))
    found.push(search(comparison, name, :left_out, (at, it) => {
      it.arabic.lacks(name) and not sentences[at].is_for_one_number(name) and not is_in_english[at]
    }))
  }

  found
}

// Whether the wording on the English path has a placeholder that the Arabic sentence's lacks, with
// no excuse.
pub spec fn is_loss(
  message: Message,
  sentence: Sentence,
  english: Message,
  path: [Step],
  name: Str,
) -> Bool {
  is_shown(english, path, name)
    and not is_shown(message, sentence.reading.steps, name)
    and not sentence.is_for_one_number(name)
    and every step in sentence.reading.steps { step.route.landing != :nowhere }
}

// The harm to rule out is a translation that's signed off though some reader loses a placeholder.
// Whatever an app passes, what those values lose is called lost from the sentence that they reach.
pub proof fn no_loss_goes_unreported(
  message: Message,
  sentences: [Sentence],
  comparison: Comparison,
  found: [Discrepancy],
  at: Size,
  values: Values,
  path: [Step],
  name: Text,
) {
  require is_comparison(message, sentences, comparison)
  require has_just_the_losses(sentences, comparison, found) and at < sentences.size
  require are_possible(message, values)
    and is_whole_path(message, values, sentences[at].reading.steps)
  require is_whole_path(comparison.english, values, path)
  require is_loss(message, sentences[at], comparison.english, path, name)
  claim calls_lost(found, name, at)

  prove every it in comparison.pairings[at] {
    if is_pairing_for(message, comparison.english, it, values) { loses(sentences[at], it, name) }
  } by {
    branches_agree(comparison.english, values, it.english.steps, path)
    same_branches_show_alike(comparison.english, it.english.steps, path, name)
  }
}

// The opposite harm is a translator who's sent after a loss that no reader would meet.
pub proof fn no_loss_is_made_up(
  message: Message,
  sentences: [Sentence],
  comparison: Comparison,
  found: [Discrepancy],
  at: Size,
  name: Text,
) {
  require is_comparison(message, sentences, comparison)
  require has_just_the_losses(sentences, comparison, found) and at < sentences.size
  require calls_lost(found, name, at)
  claim any it in comparison.pairings[at] {
    are_possible(message, it.example)
      and is_whole_path(message, it.example, sentences[at].reading.steps)
      and is_whole_path(comparison.english, it.example, it.english.steps)
      and is_loss(message, sentences[at], comparison.english, it.english.steps, name)
  }
}

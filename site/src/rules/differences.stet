// Finds where the Arabic's placeholders and choices differ from the English's.
import ./comparison { Comparison }
import ./message { Message }
import ./pairing { Pairing }
import ./placeholders { Oddity, Uneven }
import ./reading { Reading, Values, value_of }
import ./unfolding { Sentence }

pub fn differences(
  message: Message,
  sentences: [Sentence],
  comparison: Comparison,
) -> List<Uneven> {
  found = losses(sentences, comparison)
    + differing_counts(message, comparison)
    + unknown_names(message, comparison)
    + unmade_choices(message, comparison)
    + harmless_absences(sentences, comparison)
  found.filter(uneven => not uneven.odd.is_empty())
}

// Finds the sentences that have an odd pairing, and keeps the values of the first in each.
fn search(
  comparison: Comparison,
  name: Str,
  oddity: Oddity,
  is_odd: fn(Size, Pairing) -> Bool,
) -> Uneven {
  var examples = Map<Size, Values>()
  for at, pairings in comparison.pairings {
    if pairings.first_where(pairing => is_odd(at, pairing)) is some(it) {
      examples[at] = it.example
    }
  }

  Uneven { name, oddity, odd: examples.keys(), examples }
}

fn gather(comparison: Comparison, names_in: fn(Pairing) -> List<Text>) -> Set<Text> {
  Set.of(comparison.pairings.flat_map(pairings => pairings.flat_map(it => names_in(it))))
}

fn losses(sentences: [Sentence], comparison: Comparison) -> List<Uneven> {
  var found = List<Uneven>()
  for name in gather(comparison, it => it.english.placeholders()) {
    found.push(search(comparison, name, :lost, (at, it) => {
      it.english.shows(name) and lacks(it.arabic, name) and not is_one_number(sentences[at], name)
    }))
  }

  found
}

// A sentence with a gap has a worse fault, and what it would have shown is unknown.
fn lacks(reading: Reading, name: Str) -> Bool {
  not reading.shows(name) and not reading.pieces.has(:gap)
}

fn is_one_number(sentence: Sentence, name: Str) -> Bool {
  value_of(sentence.example, name) is :number(_) and not sentence.varying.has(name)
}

// Each number that's shown is the count less some offset. So if a pairing's example has its numbers
// differ, all of its values do.
fn differing_counts(message: Message, comparison: Comparison) -> List<Uneven> {
  message.variables().map(name => search(comparison, name, :differs, (_, it) => differs(it, name)))
}

fn differs(pairing: Pairing, name: Str) -> Bool {
  :number(count) = value_of(pairing.example, name) else return false
  english = numbers_shown(pairing.english, name, count)
  not english.is_empty()
    and numbers_shown(pairing.arabic, name, count).any(it => not english.has(it))
}

// A count that has a format, such as spellout, is drawn as a slot. It's still the count itself.
fn numbers_shown(reading: Reading, name: Str, count: Int) -> List<Int> {
  reading.pieces.filter_map(piece => match piece {
    :number(it, shown) if it == name => some(shown)
    :slot(it) if it == name => some(count)
    else => none
  })
}

fn unknown_names(message: Message, comparison: Comparison) -> List<Uneven> {
  known = comparison.english.names()
  var found = List<Uneven>()
  for name in gather(comparison, it => it.arabic.placeholders() + it.arabic.chosen_on(message)) {
    if known.has(name) { continue }
    found.push(search(comparison, name, :unknown, (_, it) => {
      it.arabic.shows(name) or chooses_on(message, it.arabic, name)
    }))
  }

  found
}

fn unmade_choices(message: Message, comparison: Comparison) -> List<Uneven> {
  english = comparison.english
  made = gather(comparison, it => it.arabic.chosen_on(message))
  var found = List<Uneven>()
  for name in gather(comparison, it => it.english.chosen_on(english)) {
    if made.has(name) { continue }
    found.push(
      search(comparison, name, :not_chosen_on, (_, it) => chooses_on(english, it.english, name))
    )
  }

  found
}

fn chooses_on(message: Message, reading: Reading, name: Str) -> Bool {
  reading.steps.any(step => message.choices[step.choice].variable == name)
}

// The sentences that lack a placeholder which others show, though they haven't lost it.
fn harmless_absences(sentences: [Sentence], comparison: Comparison) -> List<Uneven> {
  known = comparison.english.names()
  var found = List<Uneven>()
  for name in gather(comparison, it => it.arabic.placeholders()) {
    if not known.has(name) { continue }
    found.push(search(comparison, name, :spelled_out, (at, it) => {
      lacks(it.arabic, name) and is_one_number(sentences[at], name)
    }))

    is_in_english = comparison.pairings.map(pairings => pairings.any(it => it.english.shows(name)))
    found.push(search(comparison, name, :left_out, (at, it) => {
      lacks(it.arabic, name) and not is_one_number(sentences[at], name) and not is_in_english[at]
    }))
  }

  found
}

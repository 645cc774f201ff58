// Finds the placeholders that some sentences show and others don't, and the counts that only some
// choose on.
import ./message { Message }
import ./reading { Values, is_chosen_on }
import ./unfolding { Sentence }

pub type Oddity =
  // The odd sentences lack it.
  | vanishes
  // The odd sentences are the few that have it, which is how a misspelled name looks.
  | rare
  // The odd sentences lack a count, but each is for just one number, as in "رسالتان".
  | spelled_out
  // The odd sentences show a count and make no choice on it, though others do.
  | no_plural
  // The rest are found by comparing with the English, in differences.stet.
  | lost
  | differs
  | unknown
  | not_chosen_on
  // The odd sentences lack it, and so does all of their English.
  | left_out

// `odd` holds positions among the sentences. Where a sentence's own example may not show the
// oddity, `examples` has values that do.
pub data Uneven { name: Text, oddity: Oddity, odd: List<Size>, examples: Map<Size, Values> = Map() }

pub fn uneven_placeholders(message: Message, sentences: [Sentence]) -> List<Uneven> {
  shown = sentences.map(sentence => sentence.reading.placeholders())
  var found = List<Uneven>()
  for name in Set.of(shown.flat_map(names => names)) {
    var having = List<Size>(), lacking = List<Size>()
    for position, sentence in sentences {
      // A sentence with a gap has a worse fault, and what it would have shown is unknown.
      if sentence.reading.has_gap() { continue }
      if shown[position].has(name) { having.push(position) } else { lacking.push(position) }
    }

    if having.is_empty() { continue }
    if message.is_number(name) {
      vague = lacking.filter(at => sentences[at].varying.has(name))
      definite = lacking.filter(at => not sentences[at].varying.has(name))
      found.push(Uneven { name, oddity: :vanishes, odd: vague })
      found.push(Uneven { name, oddity: :spelled_out, odd: definite })
    } else if having.size * 3 < lacking.size {
      found.push(Uneven { name, oddity: :rare, odd: having })
    } else {
      found.push(Uneven { name, oddity: :vanishes, odd: lacking })
    }
  }

  found.filter(uneven => not uneven.odd.is_empty())
}

// Whether a sentence shows a count that another chooses on, and makes no choice on it itself.
pub spec fn drops_plural(message: Message, sentences: [Sentence], at: Size, name: Str) -> Bool {
  sentences.get(at) is some(sentence)
    and message.is_number(name)
    and (any it in sentences { is_chosen_on(message, it.reading.steps, name) })
    and sentence.reading.shows(name)
    and not is_chosen_on(message, sentence.reading.steps, name)
    and not sentence.reading.has_gap()
}

pub fn dropped_plurals(message: Message, sentences: [Sentence]) -> List<Uneven> {
  claim every name: Text {
    every at in 0..sentences.size {
      if drops_plural(message, sentences, at, name) {
        any it in result {
          it.oddity == :no_plural and it.name == name and it.odd.has(at)
        }
      }
    }
  }

  found = message.variables().map(name => dropped_plural(message, sentences, name))
  found.filter(uneven => not uneven.odd.is_empty())
}

fn dropped_plural(message: Message, sentences: [Sentence], name: Str) -> Uneven {
  claim result.oddity == :no_plural and result.name == name
  claim every at in 0..sentences.size {
    result.odd.has(at) == drops_plural(message, sentences, at, name)
  }

  var dropped = Uneven { name, oddity: :no_plural, odd: [] }
  is_counted = message.is_number(name) and sentences.any(it => it.reading.chooses_on(message, name))
  if not is_counted { return dropped }
  for at, sentence in sentences {
    invariant every done: Size {
      dropped.odd.has(done) == (done < at and drops_plural(message, sentences, done, name))
    }

    // A gap may be just where the choice should have been.
    if sentence.reading.has_gap() or sentence.reading.chooses_on(message, name) { continue }
    if sentence.reading.shows(name) { dropped.odd.push(at) }
  }

  dropped
}

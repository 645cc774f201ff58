// Finds the placeholders that some sentences show and others don't.
import ./message { Message }
import ./reading { Values }
import ./unfolding { Sentence }

pub type Oddity =
  // The odd sentences lack it.
  | vanishes
  // The odd sentences are the few that have it, which is how a misspelled name looks.
  | rare
  // The odd sentences lack a count, but each is for just one number, as in "رسالتان".
  | spelled_out
  // The rest are found by comparing with the English, in differences.stet.
  | lost
  | differs
  | unknown
  | not_chosen_on
  // The odd sentences lack it, and so does all of their English.
  | left_out

// `odd` holds positions among the sentences. Where a sentence's own example may not show the
// oddity, `examples` has values that do.
pub data Uneven { name: Text, oddity: Oddity, odd: List<Size>, examples: Map<Size, Values> = Map() }

pub fn uneven_placeholders(message: Message, sentences: [Sentence]) -> List<Uneven> {
  shown = sentences.map(sentence => sentence.reading.placeholders())
  var found = List<Uneven>()
  for name in Set.of(shown.flat_map(names => names)) {
    var having = List<Size>(), lacking = List<Size>()
    for position, sentence in sentences {
      // A sentence with a gap has a worse fault, and what it would have shown is unknown.
      if sentence.reading.has_gap() { continue }
      if shown[position].has(name) { having.push(position) } else { lacking.push(position) }
    }

    if having.is_empty() { continue }
    if message.is_number(name) {
      vague = lacking.filter(at => sentences[at].varying.has(name))
      definite = lacking.filter(at => not sentences[at].varying.has(name))
      found.push(Uneven { name, oddity: :vanishes, odd: vague })
      found.push(Uneven { name, oddity: :spelled_out, odd: definite })
    } else if having.size * 3 < lacking.size {
      found.push(Uneven { name, oddity: :rare, odd: having })
    } else {
      found.push(Uneven { name, oddity: :vanishes, odd: lacking })
    }
  }

  found.filter(uneven => not uneven.odd.is_empty())
}

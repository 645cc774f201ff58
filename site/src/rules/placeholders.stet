// Finds the placeholders that some sentences show and others don't.
import ./discrepancies { Discrepancy }
import ./message { Message }
import ./unfolding { Sentence }

pub fn uneven_placeholders(message: Message, sentences: [Sentence]) -> List<Discrepancy> {
  shown = sentences.map(sentence => sentence.reading.placeholders())
  var found = List<Discrepancy>()
  for name in Set.of(shown.flat_map(names => names)) {
    var having = List<Size>(), lacking = List<Size>()
    for position, sentence in sentences {
      // A sentence with a gap has a worse fault, and what it would have shown is unknown.
      if sentence.reading.has_gap() { continue }
      if shown[position].has(name) { having.push(position) } else { lacking.push(position) }
    }

    if having.is_empty() { continue }
    if message.is_number(name) {
      vague = lacking.filter(at => sentences[at].varying.has(name))
      definite = lacking.filter(at => not sentences[at].varying.has(name))
      found.push(Discrepancy { name, kind: :vanishes, odd: vague })
      found.push(Discrepancy { name, kind: :spelled_out, odd: definite })
    } else if having.size * 3 < lacking.size {
      found.push(Discrepancy { name, kind: :rare, odd: having })
    } else {
      found.push(Discrepancy { name, kind: :vanishes, odd: lacking })
    }
  }

  found.filter(it => not it.odd.is_empty())
}

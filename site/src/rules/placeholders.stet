// Finds the placeholders that some sentences show and others don't, and each # that shows no count.
import ./discrepancies { Discrepancy }
import ./message { Message }
import ./unfolding { Sentence }

pub fn uneven_placeholders(message: Message, sentences: [Sentence]) -> List<Discrepancy> {
  shown = sentences.map(sentence => sentence.reading.placeholders())
  var found = List<Discrepancy>()
  for name in Set.of(shown.flat_map(names => names)) {
    var having = List<Size>(), lacking = List<Size>()
    for at, sentence in sentences {
      // Most sentences show most names, and `shown` is the quicker way to see that.
      if not shown[at].has(name) and sentence.reading.lacks(name) {
        lacking.push(at)
      } else if not sentence.reading.has_gap() {
        having.push(at)
      }
    }

    if having.is_empty() { continue }
    if message.is_number(name) {
      vague = lacking.filter(at => not sentences[at].is_for_one_number(name))
      definite = lacking.filter(at => sentences[at].is_for_one_number(name))
      found.push(Discrepancy { name, kind: :vanishes, odd: vague })
      found.push(Discrepancy { name, kind: :spelled_out, odd: definite })
    } else if having.size * 3 < lacking.size {
      found.push(Discrepancy { name, kind: :rare, odd: having })
    } else {
      found.push(Discrepancy { name, kind: :vanishes, odd: lacking })
    }
  }

  found.filter(it => not it.odd.is_empty())
}

// The positions of the sentences that print a # as it is.
pub fn with_stray_sign(sentences: [Sentence]) -> List<Size> {
  var odd = List<Size>()
  for at, sentence in sentences {
    if sentence.reading.pieces.has(:stray_sign) { odd.push(at) }
  }

  odd
}

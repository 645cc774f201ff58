// Finds the counts that some sentences choose on, and others only show.
import ./discrepancies { Discrepancy }
import ./message { Message }
import ./reading { is_chosen_on }
import ./unfolding { Sentence }

// Whether a sentence shows a count that another chooses on, and makes no choice on it itself.
pub spec fn drops_plural(message: Message, sentences: [Sentence], at: Size, name: Str) -> Bool {
  sentences.get(at) is some(sentence)
    and message.is_number(name)
    and (any it in sentences { is_chosen_on(message, it.reading.steps, name) })
    and sentence.reading.shows(name)
    and not is_chosen_on(message, sentence.reading.steps, name)
    and not sentence.reading.has_gap()
}

pub fn dropped_plurals(message: Message, sentences: [Sentence]) -> List<Discrepancy> {
  claim every name: Text {
    every at in 0..sentences.size {
      if drops_plural(message, sentences, at, name) {
        any it in result { it.kind == :no_plural and it.name == name and it.odd.has(at) }
      }
    }
  }

  found = message.variables().map(name => dropped_plural(message, sentences, name))
  found.filter(it => not it.odd.is_empty())
}

fn dropped_plural(message: Message, sentences: [Sentence], name: Str) -> Discrepancy {
  claim result.kind == :no_plural and result.name == name
  claim every at in 0..sentences.size {
    result.odd.has(at) == drops_plural(message, sentences, at, name)
  }

  var dropped = Discrepancy { name, kind: :no_plural, odd: [] }
  is_counted = message.is_number(name) and sentences.any(it => it.reading.chooses_on(message, name))
  if not is_counted { return dropped }
  for at, sentence in sentences {
    invariant every done: Size {
      dropped.odd.has(done) == (done < at and drops_plural(message, sentences, done, name))
    }

    // A gap may be just where the choice should have been.
    if sentence.reading.has_gap() or sentence.reading.chooses_on(message, name) { continue }
    if sentence.reading.shows(name) { dropped.odd.push(at) }
  }

  dropped
}

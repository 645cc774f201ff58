// Reads the English and sets it beside the Arabic, or says why it can't be compared.
import ./choosing { other }
import ./message { Choice, Message, Span }
import ./pairing {
  Pairing, has_pairing_for, is_pairing_for, is_true_pairing, max_pairings, pair_up,
}
import ./parser
import ./reading { Values, is_whole_path, paths_agree }
import ./unfolding {
  Sentence, Unfolding, are_possible, is_complete, is_true, max_limbs, max_steps, unfold,
}

// `span` is the mistake in the English's source, if there's one to point at.
pub data Refusal { reason: Text, span: Span? = none }

// `pairings` has a list for each Arabic sentence, at that sentence's position.
pub data Comparison { english: Message, pairings: List<List<Pairing>> }

// Whether these pairings all come from values that reach the sentence, and leave out none that do.
pub spec fn are_pairings_of(
  message: Message,
  english: Message,
  sentence: Sentence,
  pairings: [Pairing],
) -> Bool {
  (every it in pairings {
    is_true_pairing(message, english, it) and it.arabic.steps == sentence.reading.steps
  })
    and (every values: Values {
      if are_possible(message, values) and is_whole_path(message, values, sentence.reading.steps) {
        has_pairing_for(message, english, pairings, values)
      }
    })
}

pub spec fn is_comparison(message: Message, sentences: [Sentence], comparison: Comparison) -> Bool {
  message.partners == comparison.english.choices
    and comparison.pairings.size == sentences.size
    and every at in 0..sentences.size {
      are_pairings_of(message, comparison.english, sentences[at], comparison.pairings[at])
    }
}

// Returns the Arabic with the English beside it, the tree that it then has, and their comparison.
pub fn compare(arabic: Message, source: Str) -> (Message, Unfolding, Comparison) fails Refusal {
  claim if succeeds {
    result.0.parts == arabic.parts and result.0.choices == arabic.choices
  }

  claim if succeeds {
    is_true(result.0, result.1) and is_complete(result.0, result.1)
  }

  claim if succeeds { is_comparison(result.0, result.1.sentences, result.2) }

  english = read_english(arabic, source)
  message = arabic.beside(english)
  unfolding = unfold(message) catch _ {
    fail Refusal {
      reason: "With its words, the tree would have over {max_limbs.with_commas()} branches.",
    }
  }

  pairings = pair_up(message, english) catch _ {
    fail Refusal {
      reason: "The tree would hold over {max_pairings.with_commas()} English sentences.",
    }
  }

  // Values have just one path, so their pairing is filed under their sentence.
  prove every values: Values {
    every sentence in unfolding.sentences {
      every it in pairings {
        if is_whole_path(message, values, sentence.reading.steps)
            and is_pairing_for(message, english, it, values) {
          it.arabic.steps == sentence.reading.steps
        }
      }
    }
  } by {
    paths_agree(message, values, it.arabic.steps, sentence.reading.steps)
  }

  (message, unfolding, Comparison { english, pairings: by_sentence(unfolding.sentences, pairings) })
}

fn read_english(arabic: Message, source: Str) -> Message fails Refusal {
  english = parser.parse(source, language: :english) catch mistake {
    fail Refusal { reason: mistake.reason, span: mistake.span }
  }

  for choice in english.choices { check_choice(arabic, choice) }

  // Its own tree isn't drawn, but it has the same limits as any message.
  _ = unfold(english) catch _ {
    fail Refusal {
      reason: "Its own tree would have over {max_limbs.with_commas()} branches, or over {max_steps} choices in one sentence.",
    }
  }

  english
}

fn check_choice(arabic: Message, choice: Choice) fails Refusal {
  name = choice.variable
  if not choice.rule.keys.has(other) {
    fail Refusal {
      reason: "Its {choice.rule.kind.keyword} on “{name}” has no other, and ICU refuses a message without one.",
      span: choice.span,
    }
  }

  if arabic.choices.any(it => it.variable == name and it.takes_number() != choice.takes_number()) {
    fail Refusal {
      reason: if choice.takes_number() {
        "The English counts “{name}”, but the Arabic selects on it."
      } else {
        "The Arabic counts “{name}”, but the English selects on it."
      },
      span: choice.span,
    }
  }
}

fn by_sentence(sentences: [Sentence], pairings: [Pairing]) -> List<List<Pairing>> {
  claim result.size == sentences.size
  claim every at in 0..sentences.size {
    identical(result[at], pairings.filter(it => it.arabic.steps == sentences[at].reading.steps))
  }

  groups = pairings.group_by(pairing => pairing.arabic.steps)
  sentences.map(sentence => groups[sentence.reading.steps])
}

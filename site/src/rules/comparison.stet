// Reads the English and sets it beside the Arabic, or says why it can't be compared.
import ./choosing { other }
import ./message { Choice, Message, Span }
import ./pairing { Pairing, max_pairings, pair_up }
import ./parser
import ./unfolding { Sentence, Unfolding, max_limbs, max_steps, unfold }

// `span` is the mistake in the English's source, if there's one to point at.
pub data Refusal { reason: Text, span: Span? = none }

// `pairings` has a list for each Arabic sentence, at that sentence's position.
pub data Comparison { english: Message, pairings: List<List<Pairing>> }

// Returns the Arabic with the English beside it, the tree that it then has, and their comparison.
pub fn compare(arabic: Message, source: Str) -> (Message, Unfolding, Comparison) fails Refusal {
  english = read_english(arabic, source)
  message = arabic.beside(english)
  unfolding = unfold(message) catch _ {
    fail Refusal {
      reason: "With its words, the tree would have over {max_limbs.with_commas()} branches.",
    }
  }

  pairings = pair_up(message, english) catch _ {
    fail Refusal {
      reason: "The tree would hold over {max_pairings.with_commas()} English sentences.",
    }
  }

  (message, unfolding, Comparison { english, pairings: by_sentence(unfolding.sentences, pairings) })
}

fn read_english(arabic: Message, source: Str) -> Message fails Refusal {
  english = parser.parse(source, language: :english) catch mistake {
    fail Refusal { reason: mistake.reason, span: mistake.span }
  }

  for choice in english.choices { check_choice(arabic, choice) }

  // Its own tree isn't drawn, but it has the same limits as any message.
  _ = unfold(english) catch _ {
    fail Refusal {
      reason: "Its own tree would have over {max_limbs.with_commas()} branches, or over {max_steps} choices in one sentence.",
    }
  }

  english
}

fn check_choice(arabic: Message, choice: Choice) fails Refusal {
  name = choice.variable
  if not choice.rule.keys.has(other) {
    fail Refusal {
      reason: "Its {choice.rule.kind.keyword} on “{name}” has no other, and ICU refuses a message without one.",
      span: choice.span,
    }
  }

  if arabic.choices.any(it => it.variable == name and it.takes_number() != choice.takes_number()) {
    fail Refusal {
      reason: if choice.takes_number() {
        "The English counts “{name}”, but the Arabic selects on it."
      } else {
        "The Arabic counts “{name}”, but the English selects on it."
      },
      span: choice.span,
    }
  }
}

fn by_sentence(sentences: [Sentence], pairings: [Pairing]) -> List<List<Pairing>> {
  groups = pairings.group_by(pairing => pairing.arabic.steps)
  sentences.map(sentence => groups[sentence.reading.steps])
}

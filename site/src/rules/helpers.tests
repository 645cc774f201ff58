// Ways for a test to get what the page knows about a message.
import ./findings { findings_for }
import ./parser { parse }
import ./reading { Piece }
import ./review { Review, review }
import ./unfolding

pub fn reviewed(arabic: Str, english: Str = "") -> Review {
  :reviewed(found) = review(arabic, english: english) else panic("the Arabic should be readable")
  found
}

// Each finding's severity, title and places.
pub fn summary(arabic: Str, english: Str = "") -> List<Text> {
  reviewed(arabic, english: english).findings
    .map(it => "{it.severity.name}: {it.title} [{it.spots.map(spot => spot.label).join("; ")}]")
}

// The findings about the Arabic's choices when it has this English, without their differences.
pub fn titles_beside(arabic: Str, english: Str) -> List<Text> {
  message = parse(arabic).beside(parse(english, language: :english))
  findings_for(message, unfolding.unfold(message), [], [])
    .map(it => "{it.severity.name}: {it.title}")
}

// A sentence as the plain model writes it, with ∅ for a gap.
pub fn as_text(pieces: [Piece]) -> Text {
  pieces
    .map(piece => match piece {
      :text(text) => text
      :number(_, shown) => "{shown}"
      :slot(name) => "\{{name}}"
      :stray_sign => "#"
      :gap => "∅"
    })
    .join("")
}

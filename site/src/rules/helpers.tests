// Ways for a test to get what the page knows about a message.
import ./review { Review, review }

pub fn reviewed(arabic: Str, english: Str = "") -> Review {
  :reviewed(found) = review(arabic, english: english) else panic("the Arabic should be readable")
  found
}

// Each finding's severity, title and places.
pub fn summary(arabic: Str, english: Str = "") -> List<Text> {
  reviewed(arabic, english: english).findings
    .map(it => "{it.severity.name}: {it.title} [{it.spots.map(spot => spot.label).join("; ")}]")
}

// A discrepancy is a name that some sentences treat unlike the other sentences, or unlike their
// English. The name may be a placeholder that's shown, or a variable that's chosen on.
import ./reading { Values }

pub type DiscrepancyKind =
  // placeholders.stet finds these, in a message that has no English. The sentences lack the name,
  // or else are the few that have it, which is how a misspelled name looks.
  | vanishes
  | rare
  // The sentences lack a count, but each is for just one number, as in "رسالتان". That's found with
  // the English or without.
  | spelled_out
  // dropped_plurals.stet finds the sentences that show a count and make no choice on it, though
  // others do.
  | no_plural
  // differences.stet finds the rest, by comparing with the English.
  | lost
  | differs
  | unknown
  | not_chosen_on
  // The sentences lack the name, and so does all of their English.
  | left_out

// `odd` holds positions among the sentences. Where a sentence's own example may not show the
// discrepancy, `examples` has values that do.
pub data Discrepancy {
  name: Text,
  kind: DiscrepancyKind,
  odd: List<Size>,
  examples: Map<Size, Values> = Map(),
}

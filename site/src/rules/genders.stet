// The words that apps pass for a gender. Arabic's masculine serves as `other`, but its feminine has
// to be written out, so a select that has the first word of a pair needs the second.
import ./choosing { Key }

pub table Pair | masculine: Str | feminine: Str {
  short_lower  | "male"         | "female"
  short_title  | "Male"         | "Female"
  short_upper  | "MALE"         | "FEMALE"
  long_lower   | "masculine"    | "feminine"
  long_title   | "Masculine"    | "Feminine"
  long_upper   | "MASCULINE"    | "FEMININE"
}

pub fn is_paired(word: Str) -> Bool {
  Pair.all.any(pair => word == pair.masculine or word == pair.feminine)
}

pub fn is_feminine(key: Key) -> Bool { Pair.all.any(pair => key == :word(pair.feminine)) }

pub fn is_masculine(key: Key) -> Bool { Pair.all.any(pair => key == :word(pair.masculine)) }

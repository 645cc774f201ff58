// The words that apps pass for a gender. Arabic's masculine serves as `other`, but its feminine has
// to be written out, so a select that has a masculine word needs its feminine.
import ./choosing { Key }

pub table GenderWords | masculine: Str | feminine: Str {
  short_lower         | "male"         | "female"
  short_title         | "Male"         | "Female"
  short_upper         | "MALE"         | "FEMALE"
  long_lower          | "masculine"    | "feminine"
  long_title          | "Masculine"    | "Feminine"
  long_upper          | "MASCULINE"    | "FEMININE"
}

pub fn is_gender_word(word: Str) -> Bool {
  GenderWords.all.any(words => word == words.masculine or word == words.feminine)
}

pub fn is_feminine(key: Key) -> Bool { GenderWords.all.any(words => key == :word(words.feminine)) }

pub fn is_masculine(key: Key) -> Bool {
  GenderWords.all.any(words => key == :word(words.masculine))
}

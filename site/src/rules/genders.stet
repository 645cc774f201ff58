// The words that apps pass for a gender. Arabic's masculine serves as `other`, but its feminine has
// to be written out, so a select that has the first word of a pair needs the second.

pub table Pair | masculine: Str | feminine: Str {
  short_lower  | "male"         | "female"
  short_title  | "Male"         | "Female"
  short_upper  | "MALE"         | "FEMALE"
  long_lower   | "masculine"    | "feminine"
  long_title   | "Masculine"    | "Feminine"
  long_upper   | "MASCULINE"    | "FEMININE"
}

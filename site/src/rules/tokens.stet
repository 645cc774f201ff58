// The small pieces of ICU's syntax: spaces, names, keys and quoted text.
import scan { Scanner }
import unicode
import ./choosing { Key, Kind, Offset, max_exact, max_offset, other }
import ./message { Span }
import ./plurals { Category }

// Why a message can't be read, in words for the person who pasted it.
pub data Mistake { reason: Text, span: Span }

const digits = ascii_set("0123456789")
const number_signs = ascii_set("0123456789.-")

// ICU counts the direction marks as spaces, and editors scatter them through Arabic text.
fn is_space(c: Char) -> Bool {
  c is ' ' | '\t'..='\r' | '\u{85}' | '\u{200E}' | '\u{200F}' | '\u{2028}' | '\u{2029}'
}

pub fn skip_spaces(edit input: Scanner) { _ = input.eat_chars_while(is_space) }

pub fn span_since(input: Scanner, start: Size) -> Span { Span { start, end: input.offset() } }

// Complains of the next character. Those that look right on an Arabic keyboard, or that can't be
// seen at all, are named.
pub fn unexpected(input: Scanner, wanted: Str) -> Mistake {
  start = input.offset()
  found = input.peek() else return Mistake {
    reason: "The message ends where it needs {wanted}.",
    span: Span { start, end: start },
  }

  what = if found == '،' {
    "an Arabic comma"
  } else if unicode.is_digit(found) and not found.is_digit() {
    "a digit that isn't one of 0 to 9"
  } else if found == '\u{A0}' or unicode.is_default_ignorable(found) {
    "an invisible character, U+{Int(found).hex(4).upper_ascii()}"
  } else {
    "“{found}”"
  }

  Mistake {
    reason: "Expected {wanted}, but found {what}.",
    span: Span { start, end: start + "{found}".size },
  }
}

pub fn read_symbol(edit input: Scanner, symbol: Str, wanted: Str) {
  skip_spaces(edit input)
  if not input.eat(symbol) { fail unexpected(input, wanted) }
}

pub fn read_name(edit input: Scanner, wanted: Str) -> Text {
  skip_spaces(edit input)
  name = input.eat_chars_while(c => unicode.is_word_char(c) or c == '_')
  if name.is_empty() { fail unexpected(input, wanted) }
  name
}

// Reads a plural's "offset:1", if it has one.
pub fn read_offset(edit input: Scanner) -> Offset {
  skip_spaces(edit input)
  start = input.offset()
  if not input.eat("offset:") { return 0 }
  skip_spaces(edit input)
  written = input.eat_while(digits)
  if written.is_empty() { fail unexpected(input, "a whole number after “offset:”") }
  Offset.of(written.to_int() else -1) else fail Mistake {
    reason: "This page follows offsets up to {max_offset.with_commas()}.",
    span: span_since(input, start),
  }
}

pub fn read_key(edit input: Scanner, kind: Kind) -> Key {
  if kind != :select and input.eat("=") { return read_exact_key(edit input) }
  example = if kind == :select { "female" } else { "few" }
  word = read_name(edit input, "a branch such as {example} \{…}")
  if word == "other" { return other }
  if kind != :select and Category.from_name(word) is some(category) { return :category(category) }
  :word(word)
}

fn read_exact_key(edit input: Scanner) -> Key {
  start = input.offset()
  written = input.eat_while(number_signs)
  if written.is_empty() { fail unexpected(input, "a number after “=”") }
  span = span_since(input, start)
  number = written.to_float() else fail Mistake { reason: "“{written}” isn't a number.", span }
  if number < 0.0 or number != number.floor() { return :uncountable(written) }
  if number.to_int() is some(whole) and whole <= max_exact { return :exact(whole) }
  fail Mistake { reason: "This page follows exact numbers up to {max_exact.with_commas()}.", span }
}

// Whether a number's style is `percent`, which ICU reads in any case, or a pattern that has % or ‰
// outside its quotes. A skeleton, which begins with ::, is neither.
pub fn is_percent(style: Str) -> Bool {
  var input = scan.new(style)
  skip_spaces(edit input)
  if input.eat("::") { return false }
  name = input.eat_chars_while(unicode.is_word_char)
  skip_spaces(edit input)
  if input.is_at_end() { return name.lower_ascii() == "percent" }

  var is_quoted = false
  for c in style.chars {
    if c == '\'' { is_quoted = not is_quoted }
    if c is '%' | '‰' and not is_quoted { return true }
  }

  false
}

// Reads what follows an apostrophe. Two in a row stand for one. One before a character that means
// something to ICU begins quoted text, which lasts until the next, and any other is just itself.
pub fn read_after_apostrophe(edit input: Scanner, is_in_plural: Bool) -> Text {
  if input.eat("'") { return "'" }
  next = input.peek() else return "'"
  if not (next is '{' | '}' or (is_in_plural and next == '#')) { return "'" }

  var quoted = ""
  loop {
    quoted.add(input.eat_until('\''))
    if not input.eat("''") { break }
    quoted.add("'")
  }

  _ = input.eat("'")
  quoted
}

// Reads a message in ICU's MessageFormat. It lets through what the findings can explain better than
// a syntax error could, such as a misspelled category or a missing `other`.
import scan { Scanner }
import ./choosing { Kind, Rule, other }
import ./genders
import ./message { Branch, BranchId, Choice, Message, Part, Span }
import ./plurals { Category, Language }
import ./tokens { Mistake, read_key, read_name, read_symbol, skip_spaces, span_since }

pub const max_nesting = 30

const special = ascii_set("\{}#'")
const special_in_style = ascii_set("\{}'")
const formats: List<Text> = ["number", "date", "time", "spellout", "ordinal", "duration"]

// Where some wording stands. `plural` is the choice whose count a # means there.
type Place {
  parent: BranchId? = none,
  plural: Size? = none,
  is_below_plural: Bool = false,
  // Directly in a plural's `other`, this is its variable. ICU picks the category from that count as
  // it's formatted here.
  deciding: Text? = none,
  depth: Int = 0,
}

type Parser { input: Scanner, language: Language, choices: List<Choice> = [] }

pub fn parse(source: Str, language: Language = :arabic) -> Message fails Mistake {
  var parser = Parser { input: scan.new(source), language }
  parts = parser.read_wording(Place {})
  start = parser.input.offset()
  if parser.input.eat("}") {
    fail Mistake { reason: "This } closes nothing.", span: span_since(parser.input, start) }
  }

  Message { source, parts, choices: parser.choices }
}

// Reads up to the brace that ends a branch, or to the end of the message.
fn Parser.read_wording(edit self, place: Place) -> List<Part> fails Mistake {
  var parts = List<Part>()
  loop {
    add_text(edit parts, @input.eat_until_one_of(special))
    if @input.eat("'") {
      add_text(edit parts, tokens.read_after_apostrophe(edit @input, place.plural is not none))
    } else if @input.eat("#") {
      add_sign(edit parts, place)
    } else if @input.peek() == '{' {
      parts.push(@read_argument(place))
    } else {
      return parts
    }
  }
}

fn add_text(edit parts: List<Part>, text: Str) {
  if text.is_empty() { return }
  if parts.last() is some(:text(before)) {
    parts[parts.size - 1] = :text(before + text)
  } else {
    parts.push(:text(text))
  }
}

fn add_sign(edit parts: List<Part>, place: Place) {
  if place.plural is some(choice) {
    parts.push(:count_sign(choice))
  } else if place.is_below_plural {
    parts.push(:stray_sign)
  } else {
    add_text(edit parts, "#")
  }
}

// Reads a placeholder or a choice, with both of its braces.
fn Parser.read_argument(edit self, place: Place) -> Part fails Mistake {
  start = @input.offset()
  _ = @input.eat("\{")
  (name, is_closed) = @read_opening() catch mistake {
    fail @unclosed_before(start, place) else mistake
  }

  if is_closed { return :placeholder(name, true) }

  keyword = read_name(edit @input, "plural, select or a format such as number")
  if Kind.all.first_where(kind => kind.keyword == keyword) is some(kind) {
    return :choice(@read_choice(name, kind, start, place))
  }

  if not formats.has(keyword) {
    fail Mistake {
      reason: "“{keyword}” isn't plural, select, selectordinal or a format such as number.",
      span: span_since(@input, @input.offset() - keyword.size),
    }
  }

  style = @read_style(start)
  if keyword == "number" and place.deciding == name and tokens.is_percent(style) {
    fail Mistake {
      reason: "Showing “{name}” as a percent in other can make ICU pick the category from the multiplied number, such as 300 for 3. This page can't follow that, so give the percent a variable of its own.",
      span: span_since(@input, start),
    }
  }

  :placeholder(name, keyword == "number" and (style == "" or style == "integer"))
}

// Reads an argument's name, and says whether a brace follows it or a comma does.
fn Parser.read_opening(edit self) -> (Text, Bool) fails Mistake {
  name = read_name(edit @input, "a placeholder's name")
  skip_spaces(edit @input)
  if @input.eat("}") { return (name, true) }
  read_symbol(edit @input, ",", "a comma or } after “{name}”")
  (name, false)
}

// When a branch loses its closing brace, the next one's wording is taken for a placeholder. If a
// key stands before this brace, that's the mistake to report.
fn Parser.unclosed_before(self, brace: Size, place: Place) -> Mistake? {
  if place.parent is none { return none }
  before = @input.text[..brace].trim_end()
  word = try before.words().list().last()
  if Category.from_name(word) is none and not genders.is_gender_word(word) { return none }
  Mistake {
    reason: "The branch before “{word}” has no closing }.",
    span: Span { start: before.size - word.size, end: before.size },
  }
}

// Reads the rest of a placeholder that has a format, and returns the style that follows that.
fn Parser.read_style(edit self, start: Size) -> Text fails Mistake {
  skip_spaces(edit @input)
  if @input.eat("}") { return "" }
  read_symbol(edit @input, ",", "a comma or }")

  // As in ICU, a style's own braces have to pair up, and every apostrophe in it quotes.
  inside = @input.offset()
  var depth = 0
  loop {
    _ = @input.eat_until_one_of(special_in_style)
    end = @input.offset()
    if @input.eat("'") {
      _ = @input.eat_until('\'')
      if not @input.eat("'") { fail quote_never_ends(end) }
    } else if @input.eat("\{") {
      depth += 1
    } else if not @input.eat("}") {
      fail never_closed(start)
    } else if depth == 0 {
      return @input.text[inside..end].trim()
    } else {
      depth -= 1
    }
  }
}

fn Parser.read_choice(edit self, variable: Str, kind: Kind, start: Size, place: Place) -> Size
    fails Mistake {
  heading = span_since(@input, start)
  @check_choice(variable, kind, heading, place)
  read_symbol(edit @input, ",", "a comma after “{kind.keyword}”")
  offset = if kind == :select { 0 } else { tokens.read_offset(edit @input) }

  // The choice takes its position now, so that those inside it can refer to it.
  position = @choices.size
  rule = Rule { kind, offset, keys: [], language: @language }
  @choices.push(Choice { variable, rule, branches: [], span: heading, parent: place.parent })
  loop {
    skip_spaces(edit @input)
    if @input.is_at_end() { fail never_closed(start) }
    if @choices[position].branches.size > 0 and @input.eat("}") { break }
    @read_branch(position, place)
  }

  @choices[position].span.end = @input.offset()
  position
}

fn Parser.check_choice(self, variable: Str, kind: Kind, heading: Span, place: Place) fails Mistake {
  if place.depth >= max_nesting {
    fail Mistake { reason: "This page follows choices up to {max_nesting} deep.", span: heading }
  }

  if @choices.any(it => it.variable == variable and it.takes_number() == (kind == :select)) {
    fail Mistake {
      reason: "“{variable}” is used both as a number and as a word. Give each its own name.",
      span: heading,
    }
  }
}

fn Parser.read_branch(edit self, choice: Size, outer: Place) fails Mistake {
  kind = @choices[choice].rule.kind
  start = @input.offset()
  key = read_key(edit @input, kind)
  read_symbol(edit @input, "\{", "\{ after “{key.label()}”")
  is_deciding = kind == :plural and key == other and not @choices[choice].rule.keys.has(other)
  inside = @input.offset()
  parts = @read_wording(Place {
    parent: BranchId { choice, branch: @choices[choice].branches.size },
    plural: if kind == :select { none } else { choice },
    is_below_plural: outer.is_below_plural or kind != :select,
    deciding: if is_deciding { @choices[choice].variable } else { none },
    depth: outer.depth + 1,
  })

  wording = span_since(@input, inside)
  if not @input.eat("}") { fail never_closed(inside - 1) }
  @choices[choice].rule.keys.push(key)
  @choices[choice].branches.push(Branch { parts, span: span_since(@input, start), wording })
}

fn never_closed(brace: Size) -> Mistake {
  Mistake { reason: "This \{ is never closed.", span: Span { start: brace, end: brace + 1 } }
}

fn quote_never_ends(apostrophe: Size) -> Mistake {
  Mistake {
    reason: "This ' begins quoted text that never ends.",
    span: Span { start: apostrophe, end: apostrophe + 1 },
  }
}

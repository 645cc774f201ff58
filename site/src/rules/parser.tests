import ./choosing { Key, other }
import ./drafts { genders }

fn keys_of(source: Str) -> List<Key> { parse(source).choices[0].rule.keys }

// Returns the reason for refusing a message, and the part of it that's pointed at.
fn refusal(source: Str) -> (Text, Text) {
  _ = parse(source) catch mistake {
    return (mistake.reason, source[mistake.span.start..mistake.span.end])
  }

  ("", "")
}

test "nested choices are listed in the order that they begin" {
  message = parse(`{g, select, female {{n, plural, offset:1 =0 {لا} other {# {x}}}} other {-}}!`)
  expect message.parts == [:choice(0), :text("!")]
  expect message.variables() == ["g", "n"]
  expect message.choices[1].rule == Rule { kind: :plural, offset: 1, keys: [:exact(0), other] }
  expect message.choices[1].parent == BranchId { choice: 0, branch: 0 }

  branch = message.choices[1].branches[1]
  expect branch.parts == [:count_sign(1), :text(" "), :placeholder("x", true)]
  expect message.text_of(branch.span) == `other {# {x}}`
  expect message.text_of(branch.wording) == `# {x}`
}

test "apostrophes quote as they do in ICU" {
  expect parse(`it's '{x}' and it''s '#'`).parts == [:text(`it's {x} and it's '#'`)]
  expect parse(`'{a''b`).parts == [:text(`{a'b`)]
  expect parse(`{n, plural, other {'#'#}}`).choices[0].branches[0].parts
    == [:text("#"), :count_sign(0)]
}

test "# is only a count directly inside a plural" {
  message = parse(`#{n, plural, other {{g, select, other {#}}}}`)
  expect message.parts[0] == :text("#")
  expect message.choices[1].branches[0].parts == [:stray_sign]
}

test "a format is plain only if it shows a whole number as it is" {
  expect parse(`{a, number}{b, number, integer}{c, number, percent}{d, date, ::yMd}`).parts == [
    :placeholder("a", true), :placeholder("b", true), :placeholder("c", false),
    :placeholder("d", false),
  ]
}

test "odd keys are kept for the findings to explain" {
  expect keys_of(`{n, plural, fiew {} 1 {} =2.0 {} =1.5 {} =-1 {}}`)
    == [:word("fiew"), :word("1"), :exact(2), :uncountable("1.5"), :uncountable("-1")]
  expect keys_of(`{g, select, few {} أنثى {} other {}}`) == [:word("few"), :word("أنثى"), other]
}

test "direction marks between the pieces of syntax are skipped" {
  expect keys_of("\{\u{200E}n\u{200F}, plural,\u{200F} other\u{200E}\{x}\u{200F}}") == [other]
}

test "each mistake is explained and pointed at" {
  expect refusal(`{n، plural, other {x}}`)
    == ("Expected a comma or } after “n”, but found an Arabic comma.", "،")
  expect refusal(`{n, plural, =٣ {x}}`)
    == ("Expected a number after “=”, but found a digit that isn't one of 0 to 9.", "٣")
  expect refusal("\{n,\u{A0}plural, other \{x}}").0.ends_with("an invisible character, U+00A0.")
  expect refusal(`{n, plurl, other {x}}`).1 == "plurl"
  expect refusal(`{n, plural, other {x}`) == (`This { is never closed.`, `{`)
  expect refusal(`{n, plural, other {x}}}`) == ("This } closes nothing.", "}")
  expect refusal(`{n, plural, }`).0 == `Expected a branch such as few {…}, but found “}”.`
  expect refusal(`{n, plural, one`).0 == `The message ends where it needs { after “one”.`
  expect refusal(`{n, plural, other {}}{n, select, other {}}`).1 == `{n, select`
}

test "a branch that has lost its closing brace is blamed, and not the next one's wording" {
  expect refusal(`{n, plural, one {كتاب few {# كتب} other {x}}`)
    == ("The branch before “few” has no closing }.", "few")
  expect refusal(`{g, select, female {هي male {هو هنا}}`).1 == "male"
  expect refusal(`a few {#}`).1 == "#"
}

test "a lost brace is blamed before any word for a gender" {
  for (masculine, feminine) in genders {
    for word in [masculine, feminine] {
      expect refusal("\{g, select, other \{هم {word} \{هو هنا}}").1 == word
    }
  }
}

test "the page's limits are met exactly" {
  expect keys_of(`{n, plural, offset:1000 =999999999999 {}}`) == [:exact(999_999_999_999)]
  expect refusal(`{n, plural, offset:1001 other {}}`).1 == "offset:1001"
  expect refusal(`{n, plural, =1000000000000 {}}`).1 == "1000000000000"
  expect parse(`{g, select, other {`.repeat(30) + "}}".repeat(30)).choices.size == 30
  expect refusal(`{g, select, other {`.repeat(31)).0 == "This page follows choices up to 30 deep."
}

type Scrap = open | close | plural | select | key | exact | quote | sign | arabic | space

table spell(scrap: Scrap) -> Str {
  :open   => `{`
  :close  => `}`
  :plural => `{n, plural,`
  :select => `{g, select,`
  :key    => `other {`
  :exact  => "=1"
  :quote  => "'"
  :sign   => "#"
  :arabic => "ع"
  :space  => " "
}

test "any jumble is either read or refused at a place in it" (scraps: List<Scrap>) {
  source = scraps.map(spell).join("")
  expect source.contains(refusal(source).1)
}

test "a format's style can't hide a lost brace or an open quote" {
  expect refusal(`{n, plural, few {{n, number, integer كتب من {who}} other {x}}`).0
    == `This { is never closed.`
  expect refusal(`{at, time, h o'clock}`) == ("This ' begins quoted text that never ends.", "'")
}

test "a style's quoted brace doesn't end it" {
  expect parse(`{at, time, h'}'mm}!`).parts == [:placeholder("at", false), :text("!")]
}

test "a message that loses any one brace is refused" (seed: u32) {
  source = drafts.write(drafts.grow(seed)).replace(`{name}`, `{name, date, yMd}`)
  _ = parse(source)
  for at in 0..source.size {
    if source[at] is '{' | '}' {
      expect parse(source[..at] + source[at + 1..]) fails Mistake { .. }
    }
  }
}

type Style = letters | apostrophe | quoted_open | quoted_close | braced(List<Style>)

fn spell_style(style: [Style]) -> Text {
  style
    .map(it => match it {
      :letters => "h #"
      :apostrophe => "''"
      :quoted_open => `'a{'`
      :quoted_close => `'}'`
      :braced(inner) => "\{{spell_style(inner)}}"
    })
    .join("")
}

test "any style ends at its own brace, unless it leaves a quote open" (style: List<Style>) {
  opening = `a{at, time, ` + spell_style(style)
  expect parse(opening + "}b").parts == [:text("a"), :placeholder("at", false), :text("b")]
  expect parse(opening + "'}b") fails Mistake { .. }
}

test "a plural's other can't show its own count as a percent" {
  for placeholder in [`{n, number, percent}`, `{n, number, #%}`] {
    expect refusal("\{n, plural, few \{# ج} other \{{placeholder} ه}}").1 == placeholder
  }
}

type Symbol = digit | optional_digit | percent | per_mille | arabic_percent | apostrophe
type Symbols = bare(Symbol) | quoted(Symbol)

type NumberStyle =
  | percent
  | shouted_percent
  | integer
  | skeleton(List<Symbols>)
  | pattern(List<Symbols>)

table spell_symbol(symbol: Symbol) -> Str {
  :digit          => "0"
  :optional_digit => "#"
  :percent        => "%"
  :per_mille      => "‰"
  :arabic_percent => "٪"
  :apostrophe     => "''"
}

fn spell_symbols(symbols: [Symbols]) -> Text {
  symbols
    .map(it => match it {
      :bare(symbol) => "{spell_symbol(symbol)}"
      :quoted(symbol) => "'a{spell_symbol(symbol)}'"
    })
    .join("")
}

// Returns a style as it's written, and whether it multiplies the number.
fn spell_number_style(style: NumberStyle) -> (Text, Bool) {
  match style {
    :percent => ("percent", true)
    :shouted_percent => ("PERCENT", true)
    :integer => ("integer", false)
    :skeleton(symbols) => ("::percent {spell_symbols(symbols)}", false)
    :pattern(symbols) =>
      (spell_symbols(symbols), symbols.has(:bare(:percent)) or symbols.has(:bare(:per_mille)))
  }
}

// A placeholder stands at the @. In these, it's directly in the other of a plural on n.
const deciding_places: List<Text> = [
  `{n, plural, other {@}}`,
  `{n, plural, offset:1 other {# {g, select, other {}} @} few {}}`,
  `{g, select, female {{n, plural, other {@} other {}}}}`,
  `{n, plural, few {{n, plural, other {@}}}}`,
]

const harmless_places: List<Text> = [
  `@{n, plural, other {}}@`,
  `{n, plural, =0 {@} few {@} other {}}`,
  `{n, plural, other {} other {@}}`,
  `{n, plural, other {{g, select, other {@}}}}`,
  `{n, plural, other {{m, plural, other {@}}}}`,
  `{n, plural, other {{n, plural, few {@} other {}}}}`,
  `{n, selectordinal, other {@}}`,
  `{n, select, other {@}}`,
]

test "a style is refused just where it would multiply the count that picks a branch" (
  style: NumberStyle,
  padding: u8,
) {
  (written, multiplies) = spell_number_style(style)
  spaces: List<Text> = ["", " ", "\n", "\u{200F} "]
  space = spaces[Int(padding) % spaces.size]
  placeholder = "\{n, number,{space}{written}{space}}"
  for place in deciding_places {
    expect refusal(place.replace("@", placeholder)).1 == if multiplies { placeholder } else { "" }
    expect refusal(place.replace("@", placeholder.replace("number", "spellout"))) == ("", "")
  }

  for place in harmless_places { expect refusal(place.replace("@", placeholder)) == ("", "") }
}

test "a name or a word may have underscores" {
  expect parse(`{user_name}`).parts == [:placeholder("user_name", true)]
  expect keys_of(`{_type, select, voice_note {} other {}}`) == [:word("voice_note"), other]
}

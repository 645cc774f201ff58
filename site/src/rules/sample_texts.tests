import ./drafts
import ./fixtures { files }
import ./helpers { reviewed }
import ./parser { parse }
import ./plain

fn names_of(arabic: Str, english: Str = "") -> List<Text> {
  names_to_sample(reviewed(arabic, english: english))
}

test "each name comes once, in the order that it's written, and the Arabic's are first" {
  expect names_of(`{z} {n, plural, other {{c} {z}} one {{b}}} {a}`, english: `{y} {a} {x}`)
    == ["z", "c", "b", "a", "y", "x"]
}

test "a name is in braces whatever its format, unless it's quoted or drawn as a number" {
  expect names_of(`{price, number, ::currency/JOD} {size, number} {day, date} '{album}'`)
    == ["price", "size", "day"]
  expect names_of(files + `{n} {n, number, integer}`) == []
}

test "a name that either message counts or selects on is left out, even in wording that's dead" {
  expect names_of(files + `{n, spellout} {g, select, other {{g}}}`) == []
  expect names_of(`{n, spellout} {t} {a}`, english: `{n, plural, other {{t, select, other {}}}}`)
    == ["a"]
  expect names_of(`{t} {g, select, other {} other {{t, select, other {}}}}`) == []
}

test "a count that either message chooses on is a number in both" {
  expect names_of(`{n}`) == ["n"]
  expect names_of(`{n}`, english: `{n, plural, other {#}}`) == []
  expect names_of(files, english: `{n}`) == []
}

test "wording that nothing reaches, and English that's refused, draw nothing" {
  expect names_of(
    `{n, plural, =1 {} one {{a} {b} {c}} other {{d} {b}}}`,
    english: `{n, plural, few {{e}} =1250 {{f} {a}} other {}}`,
  ) == ["d", "b", "f", "a"]
  expect names_of(`{a}`, english: `{b} {g, select, male {}}`) == ["a"]
}

test "the names are those that trying every value finds in braces, less the variables" (seed: u32) {
  (arabic, english) = drafts.grow_both(seed)
  trials = plain.pairing_trials(arabic, english)
  written: List<Text> = ["g", "n", "name", "place"]
  names = written.filter(name => not trials[0].values.has(name))
  in_arabic = names.filter(name => trials.any(it => it.arabic.text.contains("\{{name}}")))
  in_english = names.filter(name => trials.any(it => it.english.text.contains("\{{name}}")))
  found = names_of(drafts.write(arabic), english: drafts.write(english))
  expect found[..in_arabic.size].sorted() == in_arabic
  expect found[in_arabic.size..].sorted() == in_english.filter(name => not in_arabic.has(name))
}

test "a sample is shown as it's typed, unless there's nothing in it to see" {
  message = parse(`{name} {Name}`)
  var samples = SampleTexts()
  for text in [" a  b ", "0", "\u{200F}ليلى", "❤\u{FE0F}"] {
    samples.set("name", text)
    expect samples.shown(message, "name") == text and samples.shown(message, "Name") is none
  }

  for blank in ["", " ", "\t\u{A0}\u{2003}", "\u{200F} \u{61C}"] {
    samples.set("name", blank)
    expect samples.shown(message, "name") is none and samples.typed("name") == blank
  }
}

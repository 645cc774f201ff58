import test_tabs { BrowserTab, css, open_tab }
import ../browsing {
  clear, english_field, open_both, open_with, paste_over, pick, sentence, sources_in,
}
import ../rules/drafts
import ../rules/fixtures { files, files_in_folder, near_limit, near_limit_in_english }
import ../rules/plain
import ../rules/plurals { Category }

with test_tabs

fn fields(tab: BrowserTab) -> List<Text> { tab.texts(css(".samples label")) }

test "a sample stands in for its placeholder in Try it and in the tree, until it's blank" {
  tab = open_tab("/")
  expect fields(tab) == ["name"] and tab.value("name") == ""
  tab.type("name", "ليلى")
  expect sentence(tab) == "شاركت ليلى 103 صورةٍ"
  expect tab.texts(css(".line:has([data-tone=two]) .wording"))
    == ["شاركت ليلى صورتين", "شارك ليلى صورتين"]
  expect tab.texts(css(".line:has(.tag) :is(.key, .tag, .wording)"))
    == ["many", `no {name}`, "شارك 11 صورةً"]
  expect tab.texts(css("#report-title")) == ["3 things to fix"]

  tab.type("name", " ")
  expect sentence(tab) == `شاركت {name} 103 صورةٍ` and tab.count(css(".sample")) == 0
}

test "unreachable wording stays as it's written" {
  tab = open_tab("/")
  tab.click("female › one")
  tab.type("name", "ليلى")
  expect tab.texts(css(".line[data-standing=dead] .wording")) == [`شاركت {name} صورة`]
  expect sentence(tab) == `شاركت {name} صورة` and tab.count(css(".line .sample")) == 11
}

test "a sample is in the English too, and the digits switch leaves it alone" {
  tab = open_both(files + ` في {folder}`, files_in_folder)
  few = css(".line:has([data-tone=few]) :is(.wording, .english)")
  expect fields(tab) == ["folder"]
  tab.type("folder", "2027")
  expect tab.texts(few) == ["3 ملفات في 2027", "3 files in 2027"]
  tab.click("Arabic-Indic digits")
  expect tab.texts(few) == ["٣ ملفات في 2027", "3 files in 2027"]
  expect tab.texts(css(".said > p")) == ["١٠٣ ملفات في 2027", "103 files in 2027"]
}

test "a misspelled name has a field of its own, and filling both hides no finding" {
  tab = open_both(`حُفظ في {foldr}`, `Saved in {folder}`)
  row = css(".line :is(.wording, .english)")
  expect fields(tab) == ["foldr", "folder"]
  tab.click("Copy findings")
  before = tab.copied() else ""
  expect before.lines().size == 2

  tab.type("foldr", "صور")
  expect tab.texts(row) == ["حُفظ في صور", `Saved in {folder}`]
  tab.type("folder", "صور")
  expect tab.texts(row) == ["حُفظ في صور", "Saved in صور"]
  expect tab.texts(css("#report-title")) == ["2 things to fix"]
  tab.click("Copy link")
  tab.click("Copy findings")
  expect tab.copied() == before
}

test "a sample is never read as syntax or as a tag" {
  tab = open_with(`مرحبًا {name}، لديك {price, number, ::currency/JOD} في '{album}'`)
  expect fields(tab) == ["name", "price"]
  tab.type("name", `<b>{price}</b> #`)
  tab.type("price", "12.500 JOD")
  expect sentence(tab) == `مرحبًا <b>{price}</b> #، لديك 12.500 JOD في {album}`
  expect tab.count(css(".markup, .sample *, .finding")) == 0
}

test "a sample fills a placeholder inside a tag, and neither ends that tag nor makes another" {
  tab = open_with(`<a href="{url}">ع</a> <{who}>`)
  tab.type("url", `x">y`)
  tab.type("who", "b")
  expect tab.texts(css(".sentence .markup > bdi")) == [`<a href="x">y">`, "</a>"]
  expect sentence(tab) == `<a href="x">y">ع</a> <b>`
}

test "a variable that's chosen on has no field, and keeps its braces or its number" {
  tab = open_with(`{g, select, female {هي} other {هو}} {g} {n, plural, other {# {n, spellout}}}`)
  expect fields(tab) == [] and sentence(tab) == `هي {g} 103 {n}`
}

test "a name that's counted has no field, and doesn't show a sample that was typed earlier" {
  tab = open_with(`لديك {n}`)
  tab.type("n", "ثلاثة")
  paste_over(
    tab,
    "Message source",
    `{n, plural, few {{n, spellout} ملفات} other {{n, spellout} ملف}} في {folder}`,
  )
  expect fields(tab) == ["folder"]
  tab.type("folder", "صور")
  expect tab.texts(css(".line:has([data-tone=few]) .wording")) == [`{n} ملفات في صور`]
  expect tab.count(css(".wording"), showing: "ثلاثة") == 0
  paste_over(tab, "Message source", `لديك {n}`)
  expect sentence(tab) == "لديك ثلاثة"
}

test "a name has no sample while the English selects on it" {
  tab = open_with(`صورة {t}`)
  expect fields(tab) == ["t"]
  tab.type("t", "video")
  tab.paste(english_field, `{t, select, photo {photo} other {file}}`)
  expect fields(tab) == [] and sentence(tab) == `صورة {t}`
  clear(tab, english_field)
  expect fields(tab) == ["t"] and sentence(tab) == "صورة video"
}

test "a sample stays with its name until a reload, and isn't linked" {
  set_time_limit(120s)
  tab = open_tab("/")
  tab.click("Copy link")
  link = tab.copied() else panic("the link should be copied")
  tab.type("name", "ليلى")
  tab.click("Copy findings")
  tab.click("Copy link")
  expect tab.copied() == link and tab.is_disabled("Undo")

  pick(tab, "Book basket")
  expect tab.count(css(".samples")) == 0
  pick(tab, "Shared photos")
  expect tab.value("name") == "ليلى" and sentence(tab) == "شاركت ليلى 103 صورةٍ"

  tab.reload()
  expect tab.value("name") == "" and sentence(tab) == `شاركت {name} 103 صورةٍ`
}

test "a sample follows its name through an edit that can't be read, and Undo leaves it" {
  tab = open_with(`{name}!`)
  tab.type("name", "ليلى")
  tab.type("Message source", `{first} {name`)
  tab.type("Message source", `{first} {name}`)
  expect tab.value("first") == "" and sentence(tab) == `{first} ليلى`
  tab.type("name", "Sam")
  tab.click("Undo")
  tab.click("Undo")
  expect tab.value("name") == "Sam" and sentence(tab) == "Sam!"
}

fn is_left_of(tab: BrowserTab, a: Str, b: Str) -> Bool {
  left = tab.bounding_box(css(a))
  left.x + left.width <= tab.bounding_box(css(b)).x
}

test "a sample runs in its own direction, and the sentence keeps its own" {
  set_time_limit(120s)

  // The last would close an isolate early, and then turn the rest of the sentence around.
  name = each("Sam", "ليلى", "\u{2069}\u{202D}a\u{2069}\u{202E}")
  tab = open_both(`أضاف {name} {title}`, `{name} added {title}`)
  tab.resize(1280, 900)
  tab.type("name", name)
  tab.type("title", "Q3 (draft)")
  expect is_left_of(tab, ".sentence .sample:last-of-type", ".sentence .sample:first-of-type")
  expect is_left_of(tab, ".original .sample:first-of-type", ".original .sample:last-of-type")
  expect tab.count(css(".sample:last-of-type:dir(ltr)")) == 4
  expect tab.count(css(".sample:dir(rtl)")) == if name == "ليلى" { 4 } else { 0 }

  // There's room for the verb at the right.
  whole = tab.bounding_box(css(".sentence"))
  first = tab.bounding_box(css(".sentence .sample:first-of-type"))
  expect first.x + first.width + 40.0 < whole.x + whole.width
}

test "an Arabic sample doesn't turn a sentence that has no Arabic of its own" {
  tab = open_with(`{name} {title}`)
  tab.resize(1280, 900)
  tab.type("name", "ليلى")
  tab.type("title", "صور")
  expect is_left_of(tab, ".sentence .sample:first-of-type", ".sentence .sample:last-of-type")
}

test "a sample keeps its spaces" {
  tab = open_with(`{a}{b}`)
  tab.type("a", "x y")
  tab.type("b", "x    y")
  narrow = tab.bounding_box(css(".sentence .sample:first-of-type"))
  expect tab.bounding_box(css(".sentence .sample:last-of-type")).width > narrow.width + 10.0
}

// Whether the elements are all inside their frame, and clear of each other.
fn are_laid_out(tab: BrowserTab, frame: Str, selectors: [Text]) -> Bool {
  outer = tab.bounding_box(css(frame))
  boxes = selectors.map(selector => tab.bounding_box(css("{frame} {selector}")))
  for at, a in boxes {
    if a.x < outer.x or a.x + a.width > outer.x + outer.width { return false }
    if a.y < outer.y or a.y + a.height > outer.y + outer.height { return false }
    for b in boxes[..at] {
      across = min(a.x + a.width, b.x + b.width) - max(a.x, b.x)
      down = min(a.y + a.height, b.y + b.height) - max(a.y, b.y)
      if across > 0.0 and down > 0.0 { return false }
    }
  }

  true
}

test "eight fields and a sample of 200 letters fit a desk and a phone" {
  set_time_limit(120s)
  letter = each("x", "ش")
  tab = open_with(`{a} {b} {c} {d} {e} {f} {g} {h}`)
  expect fields(tab) == ["a", "b", "c", "d", "e", "f", "g", "h"]
  tab.paste("a", letter.repeat(200))
  labels = List.filled_by(8, i => "label:nth-of-type({i + 1})")
  slots = List.filled_by(8, i => ".slot:nth-of-type({i + 1})")
  for width in [1280, 390] {
    tab.resize(width, 900)
    expect not tab.overflows_horizontally(css("html, .panel, [role=tree], .line"))
    expect are_laid_out(tab, ".trial", labels + slots) and are_laid_out(tab, ".line", slots)
  }
}

test "a long sample makes each row taller, with its English and inside a tag too" {
  set_time_limit(120s)
  tab = open_both(files + ` في <a href="{folder}">{folder}</a>`, files_in_folder)
  tab.paste("folder", "x".repeat(200))
  parts = Category.all.flat_map(it => {
    [".wording", ".english"].map(part => ".line:has([data-tone={it.name}]) {part}")
  })

  for width in [1280, 390] {
    tab.resize(width, 900)
    expect not tab.overflows_horizontally(css("html, .panel, [role=tree], .line"))
    expect are_laid_out(tab, ".sentences", parts)
  }
}

// All that a sample has to leave alone.
fn review_in(tab: BrowserTab) -> (List<Text>, (Text, Text), List<Text?>) {
  (
    tab.texts(css("#report-title, .finding, .line :is(.key, .tag), [data-standing=dead] .wording")),
    sources_in(tab),
    [tab.stored(:local, "message"), tab.stored(:session, "tab_message")],
  )
}

test "in generated sources, samples change just their braces, and clearing them puts those back" {
  set_time_limit(120s)
  sentences = css(":is(.said, .line:not([data-standing=dead])) :is(.wording, .english)")
  texts: List<Text> = ["<b>", "}#'", "ليلى", "103"]
  var seed: u32 = 0, tried = 0
  while tried < 6 {
    seed += 1
    (arabic, english) = drafts.grow_both(seed)
    trials = plain.pairing_trials(arabic, english)
    if trials.size > 20 or not trials.any(it => it.arabic.shown.has("name")) { continue }
    tried += 1

    tab = open_both(drafts.write(arabic), drafts.write(english))
    found = review_in(tab)
    before = tab.texts(sentences)
    inputs = List.filled_by(fields(tab).size, at => ".samples label:nth-child({at + 1}) input")
    var expected = copy before
    for at, name in fields(tab) {
      tab.paste(css(inputs[at]), texts[at])
      expected = expected.map(it => it.replace("\{{name}}", texts[at]))
      expect tab.texts(sentences) == expected and review_in(tab) == found
    }

    // Only a select's own word keeps its braces.
    kept = if trials[0].values.has("g") { `{g}` } else { `{}` }
    expect expected != before and not expected.any(it => it.replace(kept, "").has('{'))
    for input in inputs { tab.type(css(input), "") }
    expect tab.texts(sentences) == before and review_in(tab) == found
    tab.close()
  }
}

test "whatever samples were typed earlier, none stands for a name that generated sources choose on" {
  set_time_limit(120s)
  sentences = css(":is(.said, .line:not([data-standing=dead])) :is(.wording, .english)")
  names: List<Text> = ["g", "n", "name", "place"]
  tab = open_with("")
  tab.paste("Message source", names.map(name => "\{{name}}").join(" "))
  for name in names { tab.paste(name, "[{name}]") }

  var seed: u32 = 0, tried = 0
  while tried < 8 {
    seed += 1
    (arabic, english) = drafts.grow_both(seed)
    trials = plain.pairing_trials(arabic, english)
    if trials.size > 20 { continue }
    tried += 1

    // With a format, a count is drawn in braces too.
    paste_over(tab, "Message source", drafts.write(arabic) + `{g} {n, spellout} {name}`)
    paste_over(tab, english_field, drafts.write(english) + `{g} {n, spellout} {name}`)
    ending = ["g", "n", "name"]
      .map(name => if trials[0].values.has(name) { "\{{name}}" } else { "[{name}]" })
      .join(" ")
    shown = tab.texts(sentences)
    expect shown.size >= 4 and shown.all(it => it.ends_with(ending))
    for name in trials[0].values.keys() {
      expect not fields(tab).has(name) and not shown.any(it => it.contains("[{name}]"))
    }
  }
}

test "a finding still leads to its row in a tree near the limit, once a sample has grown the rows" {
  set_time_limit(120s)
  tab = open_both(`{name} ` + near_limit, `{name} ` + near_limit_in_english)
  tab.resize(1280, 900)
  name = "ش".repeat(200)
  tab.paste("name", name)
  tab.click(css(".finding:nth-child(5) .spot"))
  expect tab.texts(css("[aria-current=true] .wording"))
    == ["{name} هو 11 كتاب 0 كتاب 0 كتاب 0 كتاب"]
  row = tab.bounding_box(css("[aria-current=true]"))
  expect 0.0 <= row.y and row.y + row.height < 901.0
}

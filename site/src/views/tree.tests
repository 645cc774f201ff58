import test_tabs { BrowserTab, css }
import ../browsing { open_both, open_with, sources_in }
import ../rules/drafts
import ../rules/fixtures {
  countless, dozen, files, files_in_folder, limit_of_plan, place, place_in_english, sent,
  sent_in_english,
}
import ../rules/plain
import ../rules/plain_tree

with test_tabs

test "the tree has a whole sentence for each branch, with the numbers that reach it" {
  tab = open_with(
    `After {n, plural, other {# days} one {a day} =103 {ages} many {# long days}}, {who}.`
  )
  expect tab.texts(css(".line .key"))
    == ["=103", "zero → other", "one", "two → other", "few → other", "many", "other"]
  expect tab.texts(css(".line .reach"))
    == ["103", "0", "1", "2", "3–10, 104–110, …", "11–99, 111–199, …", "100–102, 200–202, …"]
  expect tab.texts(css(".line .wording")) == [
    `After ages, {who}.`,
    `After 0 days, {who}.`,
    `After a day, {who}.`,
    `After 2 days, {who}.`,
    `After 3 days, {who}.`,
    `After 11 long days, {who}.`,
    `After 100 days, {who}.`,
  ]
  expect tab.texts(css("#tree-title")) == ["7 sentences"]
}

test "a message with no choices is one sentence" {
  tab = open_with(`WhatsApp مرحبًا`)
  expect tab.texts(css(".line")) == ["WhatsApp مرحبًا"]
  expect tab.attribute(css(".line .wording"), "dir") == "rtl"
}

test "a choice on another variable is drawn, even where it has only one way out" {
  tab = open_with(`{g, select, female {{h, select, other {x}}} other {{h, select, other {y}}}}`)
  expect tab.texts(css(".line .variable")) == ["g", "h", "g", "h"]
  expect tab.texts(css(".line:has(.wording) .variable")) == ["h", "h"]
  expect tab.texts(css("[aria-level='2'] .line .wording")) == ["x", "y"]
}

// The page collapses spaces, and has words for a gap and for an empty sentence.
fn as_drawn(sentence: Str) -> Text {
  if sentence.is_empty() { "empty" } else { sentence.replace("∅", "no wording").trim() }
}

fn column(tab: BrowserTab, level: Int, part: Str, filter: Str = "") -> List<Text> {
  tab.texts(css("[aria-level='{level}'] .line:not([data-standing=dead]){filter} {part}"))
}

fn headings(tab: BrowserTab, level: Int, filter: Str = "") -> List<Text> {
  variables = column(tab, level, ".variable", filter: filter)
  keys = column(tab, level, ".key", filter: filter)
  List.filled_by(keys.size, at => "{variables[at]}: {keys[at]}")
}

test "the drawn tree of a generated message is the plain model's, level by level" {
  set_time_limit(120s)
  for draft in plain.tangled(8) {
    tab = open_with("")
    tab.paste("Message source", drafts.write(draft))
    lines = plain_tree.lines(draft)
    expect tab.count(css(".line:not([data-standing=dead])")) == lines.size
    for level, expected in lines.group_by(line => Int(line.trail.size)) {
      drawn = headings(tab, level)
      expect drawn.sorted() == expected.map(line => line.trail[level - 1]).sorted()
      for at, reach in column(tab, level, ".reach") {
        expect expected.any(
          line => line.trail[level - 1] == drawn[at] and line.is_described_by(reach)
        )
      }

      leaves = headings(tab, level, filter: ":has(.wording)")
      sentences = column(tab, level, ".wording")
      expect List.filled_by(leaves.size, at => "{leaves[at]} {sentences[at]}").sorted()
        == expected
          .filter_map(line => line.sentence.map(it => "{line.trail[level - 1]} {as_drawn(it)}"))
          .sorted()
    }

    tab.close()
  }
}

test "a row's key is marked for stripes just if it falls back" {
  tab = open_with(`{n, plural, =0 {a} zero {b} one {c} two {d} many {e} other {f}}`)
  expect tab.texts(css(".line .key[data-standing=falls_back]")) == ["few → other"]
  expect tab.texts(css(".line .key[data-standing=dead]")) == ["zero"]
}

fn tried(tab: BrowserTab) -> List<Text> {
  tab.texts(css("[aria-current=true] :is(.key, .wording, [aria-pressed=true] > *)"))
}

test "each row has its English, labeled if there are several, and a click tries one" {
  tab = open_both(files, dozen)
  expect tab.texts(css("#report-title, .finding h3"))
    == ["Nothing to fix", `{n} isn't shown in 3 of 6 sentences`]
  expect tab.texts(css(".line :is(.key, .values, .english)")) == [
    "zero", "No files",
    "one", "1 file",
    "two", "2 files",
    "few", "3 files",
    "many", "n = 11", "11 files", "n = 12", "A dozen files",
    "other", "100 files",
  ]

  tab.click(css(".line .english", text: "A dozen files"))
  expect tab.value("n") == "12" and tried(tab) == ["many", "11 ملفًا", "n = 12", "A dozen files"]
  tab.press_in("3 files", "enter")
  expect tab.value("n") == "3"
  tab.press_in("100 files", "space")
  expect tab.value("n") == "100"
}

test "a row is tagged with each placeholder that it has lost" {
  tab = open_both(countless, files_in_folder)
  expect tab.texts(css("#report-title")) == ["3 things to fix"]
  expect tab.texts(css(".line:has([data-tone=few]) .tag")) == [`no {n}`, `no {folder}`]
  expect tab.texts(css(".line:has([data-tone=two]) .tag")) == [`no {folder}`]
  tab.click("Copy findings")
  expect (tab.copied() else "").lines().map(line => "{line.cut('.').0}") == [
    `- {n} is lost from 3 of 6 sentences`,
    `- {folder} is lost from 6 of 6 sentences`,
    `- {foldr} isn't in the English`,
  ]
}

test "a loss leads to the values that show it, and not to its row's example" {
  tab = open_both(files, limit_of_plan)
  tab.click(css(".spot", text: "many"))
  expect tab.value("n") == "1250"
  expect tried(tab) == ["many", "11 ملفًا", "n = 1,250", `1,250 files, the limit of {plan}`]
}

test "a word that only the English lists has a row, and Add changes only the Arabic" {
  tab = open_both(sent, sent_in_english)
  expect tab.texts(css("#report-title, #tree-title")) == ["1 thing to fix", "9 sentences"]
  expect tab.texts(css("[aria-level='1'] .key")) == ["female", "male → other", "other"]
  tab.click("He sent a video")
  expect tried(tab) == ["video → other", "أرسل ملفًا", "He sent a video"]

  tab.click("Add video")
  expect sources_in(tab)
    == (sent.replace(`other {ملفًا}`, `video {ملفًا} other {ملفًا}`), sent_in_english)
}

test "after three, a row's English folds away, except for the one that's being tried" {
  tab = open_both("أرسل ملفًا", sent_in_english)
  expect tab.texts(css(".line .english"))
    == ["She sent a photo", "She sent a video", "She sent a file"]
  tab.click("and 6 more")
  expect tab.count(css(".line .english")) == 9
  tab.click(css(".line .english", text: "They sent a video"))
  tab.click("Show fewer")
  expect tried(tab) == ["أرسل ملفًا", "g = anything else, t = video", "They sent a video"]
  expect tab.count(css(".line .english")) == 4 and tab.is_visible("and 5 more")
}

test "an Arabic ordinal's one row has each English ending" {
  tab = open_both(place, place_in_english)
  expect tab.count(css(".finding")) == 0 and tab.count(css(".line")) == 1
  expect tab.texts(css(".line .english")) == ["0th place", "1st place", "2nd place", "3rd place"]
}

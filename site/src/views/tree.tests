import test_tabs { BrowserTab, css }
import ../helpers { open_with }
import ../rules/drafts
import ../rules/plain
import ../rules/plain_tree

with test_tabs

test "a choice on another variable is drawn, even where it has only one way out" {
  tab = open_with(`{g, select, female {{h, select, other {x}}} other {{h, select, other {y}}}}`)
  expect tab.texts(css(".line .variable")) == ["g", "h", "g", "h"]
  expect tab.texts(css(".line:has(.wording) .variable")) == ["h", "h"]
  expect tab.texts(css("[aria-level='2'] .line .wording")) == ["x", "y"]
}

// The page collapses spaces, and has words for a gap and for an empty sentence.
fn as_drawn(sentence: Str) -> Text {
  if sentence.is_empty() { "empty" } else { sentence.replace("∅", "no wording").trim() }
}

fn column(tab: BrowserTab, level: Int, part: Str, filter: Str = "") -> List<Text> {
  tab.texts(css("[aria-level='{level}'] .line:not([data-standing=dead]){filter} {part}"))
}

fn headings(tab: BrowserTab, level: Int, filter: Str = "") -> List<Text> {
  variables = column(tab, level, ".variable", filter: filter)
  keys = column(tab, level, ".key", filter: filter)
  List.filled_by(keys.size, at => "{variables[at]}: {keys[at]}")
}

test "the drawn tree of a generated message is the plain model's, level by level" {
  set_time_limit(120s)
  for draft in plain.tangled(8) {
    tab = open_with("")
    tab.paste("Message source", drafts.write(draft))
    lines = plain_tree.lines(draft)
    expect tab.count(css(".line:not([data-standing=dead])")) == lines.size
    for level, expected in lines.group_by(line => Int(line.trail.size)) {
      drawn = headings(tab, level)
      expect drawn.sorted() == expected.map(line => line.trail[level - 1]).sorted()
      for at, reach in column(tab, level, ".reach") {
        expect expected.any(
          line => line.trail[level - 1] == drawn[at] and line.is_described_by(reach)
        )
      }

      leaves = headings(tab, level, filter: ":has(.wording)")
      sentences = column(tab, level, ".wording")
      expect List.filled_by(leaves.size, at => "{leaves[at]} {sentences[at]}").sorted()
        == expected
          .filter_map(line => line.sentence.map(it => "{line.trail[level - 1]} {as_drawn(it)}"))
          .sorted()
    }

    tab.close()
  }
}

test "a row's key is marked for stripes just if it falls back" {
  tab = open_with(`{n, plural, =0 {a} zero {b} one {c} two {d} many {e} other {f}}`)
  expect tab.texts(css(".line .key[data-standing=falls_back]")) == ["few → other"]
  expect tab.texts(css(".line .key[data-standing=dead]")) == ["zero"]
}

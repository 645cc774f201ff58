import ./drafts { Arm, Draft, Fork }
import ./helpers { as_text, reviewed }
import ./plain_tree

fn ids_in(source: Str) -> List<Text> { outline_of(reviewed(source)).rows.keys().sorted() }

test "asking for the same gender again adds no rows" {
  expect ids_in(`{g, select, a {1} other {2}} {g, select, a {3} other {4}}`) == ["/a", "/other"]
}

test "but it does if the second time falls back" {
  expect ids_in(`{g, select, a {1} other {2}} {g, select, other {4}}`) == ["/a", "/a/a", "/other"]
}

test "dead wording sits where its key belongs" {
  rows = outline_of(reviewed(`{n, plural, other {#} one {a} =1 {b}}`)).rows.values()
  expect rows.map(row => "{row.key?.label() else ""} {row.standing.name}") == [
    "=1 direct",
    "zero falls_back",
    "one dead",
    "two falls_back",
    "few falls_back",
    "many falls_back",
    "other direct",
  ]
}

test "each sentence has a row of its own, and each fallback is marked on one" (seed: u32) {
  found = reviewed(drafts.write(drafts.grow(seed)))
  outline = outline_of(found)
  for sentence in found.unfolding.sentences {
    expect outline.rows[outline.row_ids[sentence.path()]].wording == sentence.reading.pieces
    for depth, step in sentence.reading.steps {
      if step.route.is_missing() {
        expect outline.rows[path_of(sentence.reading.steps[..depth + 1])].standing != :direct
      }
    }
  }

  for dead in found.dead {
    expect outline.rows.any((_, row) => row.target == :dead(dead.id))
  }
}

test "a line goes on down only while its fork has more rows" {
  outline = outline_of(
    reviewed(`{a, select, other {{b, select, x {{c, select, y {} other {}}} other {}}}}`)
  )
  expect ["/other", "/other/x/y", "/other/x/other", "/other/other"].map(
    id => outline.rails(outline.rows[id])
  ) == [[], [true, true], [true, false], [false]]
}

test "a row's numbers allow for the exact keys of the plurals around it" {
  outline = outline_of(reviewed(`{n, plural, =1000 {{n, plural, other {#}}} other {x}}`))
  expect outline.rows["/=1000/other"].reach == "1,000"
}

test "a choice on another variable keeps its row, even with the same key and no other way" {
  expect ids_in(`{g, select, female {{h, select, other {x}}} other {{h, select, other {y}}}}`)
    == ["/female", "/female/other", "/other", "/other/other"]
}

fn trail_of(outline: Outline, row: Row) -> List<Text> {
  key = row.key else return []
  ending = if row.standing == :falls_back {
    " → other"
  } else if row.standing == :stranded {
    " → nothing"
  } else {
    ""
  }

  above = row.parent.map(id => trail_of(outline, outline.rows[id])) else List<Text>()
  above + ["{row.variable}: {key.label()}{ending}"]
}

fn expect_plain_tree(draft: [Draft]) {
  outline = outline_of(reviewed(drafts.write(draft)))
  rows = outline.rows.values()
    .filter(row => row.standing != :dead)
    .sorted_by(row => trail_of(outline, row))
  lines = plain_tree.lines(draft).sorted_by(line => line.trail)
  expect rows.map(row => trail_of(outline, row)) == lines.map(line => line.trail)
  for at, row in rows {
    expect row.wording.map(as_text) == lines[at].sentence
    expect lines[at].is_described_by(row.reach)
  }
}

test "the rows, their numbers and their sentences are the plain model's" (seed: u32) {
  expect_plain_tree(drafts.grow(seed))
}

fn plural(keys: [Text], offset: Int = 0, position: Size = 0) -> Draft {
  arms = keys.map(key => Arm { key, wording: [:sign] })
  :fork(Fork { position, variable: "n", keyword: "plural", offset, arms })
}

test "the numbers beside each row are right wherever an exact key makes its hole" {
  set_time_limit(120s)
  for hole in 0..=411 {
    expect_plain_tree([plural(["={hole}", "few", "many", "other"], offset: hole % 3)])
  }
}

test "a row starts at its first number, even if exact keys take all the small ones" {
  outline = outline_of(
    reviewed(`{n, plural, =100 {} =101 {} =102 {} =200 {} =201 {} =202 {} =1000 {} other {#}}`)
  )
  expect outline.rows["/other"].reach == "300, …"
  expect outline.rows["/other"].wording == [:number("n", 300)]
}

test "dead wording is drawn wherever its choice is met" {
  rows =
    outline_of(reviewed(`{g, select, a {} other {}}{h, select, other {x} other {y}}`)).rows.values()
  expect rows.filter(row => row.standing == :dead).map(row => row.parent else "")
    == ["/a", "/other"]
}

test "each sentence that a finding is about has its tag, and no other does" (seed: u32) {
  found = reviewed(drafts.write(drafts.grow(seed)))
  outline = outline_of(found)
  for sentence in found.unfolding.sentences {
    path = sentence.path()
    about = found.findings.filter(finding => finding.tag != "" and finding.paths.has(path))
    expect outline.rows[outline.row_ids[path]].tags == about.map(finding => finding.tag)
  }
}

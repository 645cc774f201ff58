import ./helpers { as_text }
import ./parser { parse }
import ./reading { Values, follow }

fn tags_in(source: Str) -> List<Text> {
  runs_of(follow(parse(source), Values()).pieces)
    .filter(run => run.is_tag)
    .map(run => as_text(run.pieces))
}

test "each kind of tag is found" {
  expect tags_in(`<b>{name}</b><br/>ع<br /><0>x</0><my-link><غامق>`)
    == ["<b>", "</b>", "<br/>", "<br />", "<0>", "</0>", "<my-link>", "<غامق>"]
}

test "a tag is whole, though a placeholder, a choice or a quoted > is in it" {
  expect tags_in(`ع <a href="{url}" title="a > b">ع</a> <{g, select, other {i}}>`)
    == [`<a href="{url}" title="a > b">`, "</a>", "<i>"]
}

test "other angle brackets are only text" {
  expect tags_in(`a < b > c, <5 أو >9, <{email}>, <me@example.com>, <>, <b`) == []
  expect tags_in(`a <b <i> <<u>`) == ["<i>", "<u>"]
}

type Scrap = open | close | slash | name | attribute | quote | arabic | slot

table piece_for(scrap: Scrap) -> Piece {
  :open      => :text("<")
  :close     => :text(">")
  :slash     => :text("/")
  :name      => :text("ع<b")
  :attribute => :text(" a=")
  :quote     => :text(`"`)
  :arabic    => :text(">ع")
  :slot      => :slot("x")
}

test "the runs hold the whole sentence, and each tag has both of its ends" (scraps: List<Scrap>) {
  pieces = scraps.map(piece_for)
  runs = runs_of(pieces)
  expect as_text(runs.flat_map(run => run.pieces)) == as_text(pieces)
  for run in runs {
    text = as_text(run.pieces)
    expect not run.is_tag or (text.starts_with("<") and text.ends_with(">"))
  }
}

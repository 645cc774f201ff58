import ./drafts
import ./fixtures { files, select_with }
import ./helpers { as_text, reviewed }
import ./outline { outline_of }
import ./parser { parse }
import ./plain
import ./review { review }

// Returns the reason for refusing the English, and the part of it that's pointed at.
fn refusal(arabic: Str, english: Str) -> (Text, Text) {
  message = parse(arabic)
  _ = compare(message, english) catch it {
    return (it.reason, it.span.map(span => "{english[span.start..span.end]}") else "")
  }

  ("", "")
}

test "each refusal has its own reason, and points at its mistake" {
  expect refusal(files, `{n, plural, one {# file} other {# files}`)
    == (`This { is never closed.`, `{`)
  expect refusal(files, `A {n, plural, one {# file}}`)
    == (
      "Its plural on “n” has no other, and ICU refuses a message without one.",
      `{n, plural, one {# file}}`,
    )
  expect refusal(files, `{n, select, other {files}}!`)
    == ("The Arabic counts “n”, but the English selects on it.", `{n, select, other {files}}`)
  expect refusal(`{n, select, other {}}`, `{n, selectordinal, other {}}`).0
    == "The English counts “n”, but the Arabic selects on it."
  expect refusal(files, `{n, plural, other {{n, number, percent}}}`).1 == `{n, number, percent}`
}

test "a choice needs its other even where nothing reaches it" {
  expect refusal(files, `{n, plural, few {{g, select, a {}}} other {}}`).1 == `{g, select, a {}}`
}

test "the tree holds 5,000 English sentences, and not one more" {
  expect refusal(select_with("a", 50), select_with("b", 100)) == ("", "")
  one_more = "\{a, select, w0 \{{select_with("c", 101)}} other \{{select_with("b", 100)}}}"
  expect refusal(select_with("a", 50), one_more)
    == ("The tree would hold over 5,000 English sentences.", "")
}

test "the English may not take the tree past its limits, or pass them itself" {
  widest = select_with("a", 50) + select_with("b", 99)
  expect refusal(widest, select_with("a", 50)) == ("", "")
  expect refusal(widest, select_with("a", 51)).0
    == "With its words, the tree would have over 5,000 branches."
  expect refusal("x", select_with("a", 1).repeat(100)) == ("", "")
  for english in [select_with("a", 1).repeat(101), select_with("c", 1) + widest] {
    expect refusal("x", english).0.starts_with("Its own tree would have over 5,000 branches")
  }
}

test "Arabic that's too tangled alone isn't blamed on the English" {
  expect review(select_with("a", 1).repeat(101), english: "x") is :too_tangled
}

test "a refusal is one more finding, and the Arabic is reviewed alone" (seed: u32) {
  (arabic, english) = drafts.grow_both(seed)
  alone = reviewed(drafts.write(arabic), english: " \n")
  refused = reviewed(drafts.write(arabic), english: drafts.write(english) + `{z, select, a {}}`)
  expect refused.findings[0].title == "The English can't be compared"
  expect refused.findings[1..] == alone.findings and outline_of(refused) == outline_of(alone)
}

test "the English changes no wording that's reached, and none that's dead" (seed: u32) {
  (arabic, english) = drafts.grow_both(seed)
  alone = reviewed(drafts.write(arabic))
  compared = reviewed(drafts.write(arabic), english: drafts.write(english))
  expect compared.english is :compared(_) and compared.dead == alone.dead
  for sentence in compared.unfolding.sentences {
    expect as_text(sentence.reading.pieces) == plain.say(arabic, sentence.example).text
  }
}

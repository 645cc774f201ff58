import ./drafts
import ./fixtures { select_with }
import ./helpers { as_text }
import ./parser { parse }
import ./plain

fn sentences_of(source: Str) -> List<Text> {
  unfold(parse(source)).sentences
    .map(sentence => "{sentence.path()} {as_text(sentence.reading.pieces)}")
}

test "a category that falls back has a sentence of its own" {
  expect sentences_of(`{n, plural, other {# files} one {a file} =0 {none}}.`) == [
    "/=0 none.",
    "/one a file.",
    "/two 2 files.",
    "/few 3 files.",
    "/many 11 files.",
    "/other 100 files.",
  ]
}

test "two choices on one variable agree" {
  expect sentences_of(`{g, select, female {She} other {They}} {g, select, male {m} other {x}}`)
    == ["/female/female She x", "/male/male They m", "/other/other They x"]
}

test "an inner plural only gets the numbers that the outer one lets in" {
  expect sentences_of(`{n, plural, few {{n, plural, =3 {a} few {#} many {c}}} other {-}}`)[3..6]
    == ["/few/=3 a", "/few/few 4", "/many -"]
}

test "a message with no choices is one sentence" {
  expect sentences_of(`Hello {name}`) == [`/ Hello {name}`]
}

fn plurals_in_a_row(count: Size) -> Text {
  List.filled_by(count, i => "\{n{i}, plural, other \{#}}").join(" ")
}

test "a message that's too tangled is refused" {
  expect unfold(parse(plurals_in_a_row(4))).sentences.size == 1296
  expect unfold(parse(plurals_in_a_row(20))) fails TooTangled {}
  expect unfold(parse(`{g, select, other {x}}`.repeat(101))) fails TooTangled {}
}

test "each sentence is what a plain formatter makes of its example" (seed: u32) {
  draft = drafts.grow(seed)
  for sentence in unfold(parse(drafts.write(draft))).sentences {
    expect as_text(sentence.reading.pieces) == plain.say(draft, sentence.example).text
  }
}

test "the tree has just the sentences that trying every value makes" (seed: u32) {
  draft = drafts.grow(seed)
  ways = plain.trials(draft).group_by(trial => trial.saying.turns.map(turn => turn.wanted))
  sentences = unfold(parse(drafts.write(draft))).sentences
  expect sentences.map(sentence => "{sentence.path()} {as_text(sentence.reading.pieces)}").sorted()
    == ways.keys().map(keys => "/{keys.join("/")} {ways[keys][0].saying.text}").sorted()
}

test "each number has just one sentence in the tree" (seed: u32, large: u32) {
  draft = drafts.grow(seed)
  message = parse(drafts.write(draft))
  paths = unfold(message).sentences.map(sentence => sentence.path())
  for count in [0, 1, 2, 3, 5, 12, 101, 103, 203, 411, 511, 1002, Int(large)] {
    values = plain.values_of(count, Int(large) % 200)
    reading = follow(message, values)
    expect as_text(reading.pieces) == plain.say(draft, values).text
    expect paths.count(path => path == path_of(reading.steps)) == 1
  }
}

test "each number that's listed for a limb takes all of its steps" (seed: u32) {
  draft = drafts.grow(seed)
  message = parse(drafts.write(draft))
  for limb in unfold(message).limbs {
    var values = copy limb.example
    for representative in [
      limb.representatives[limb.representatives.size / 2],
      limb.representatives[limb.representatives.size - 1],
    ] {
      values[message.choices[limb.step().choice].variable] = representative
      expect follow(message, values).steps[..limb.steps.size] == limb.steps
    }
  }
}

test "a message that's just at the limits is unfolded" {
  widest = select_with("a", 50) + select_with("b", 99)
  expect unfold(parse(widest)).limbs.size == 5000
  expect unfold(parse(select_with("c", 1) + widest)) fails TooTangled {}
  expect unfold(parse(select_with("a", 1).repeat(100))).sentences.size == 1
}

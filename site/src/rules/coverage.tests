import ./drafts
import ./parser { parse }
import ./plain
import ./unfolding { unfold }

fn missing_in(source: Str, choice: Size = 0) -> List<Text> {
  missing_keys(unfold(parse(source)).steps(), choice).map(key => key.label())
}

fn dead_in(source: Str) -> List<(Text, Reason)> {
  message = parse(source)
  dead_branches(message, unfold(message).steps())
    .map(dead => (message.text_of(message.branch(dead.id).wording), dead.reason))
}

test "a message with English's two forms lacks four" {
  expect missing_in(`{n, plural, one {} other {}}`) == ["zero", "two", "few", "many"]
}

test "exact branches can stand in for zero, one and two, but not for few" {
  expect missing_in(`{n, plural, =0 {} =1 {} =2 {} =3 {} many {} other {}}`) == ["few"]
}

test "with an offset, =1 no longer stands in for one" {
  expect missing_in(`{n, plural, offset:1 =0 {} =1 {} two {} few {} many {} other {}}`) == ["one"]
}

test "an inner plural needs only the categories that can arrive" {
  expect missing_in(
    `{n, plural, =0 {} one {} two {} other {{n, plural, few {} other {}}}}`,
    choice: 1,
  ) == ["many"]
}

test "a select that has male is asked for female" {
  expect missing_in(`{g, select, male {} other {}}`) == ["female"]
  expect missing_in(`{g, select, female {} other {}}`) == []
}

test "each dead branch has its reason" {
  expect dead_in(`{n, plural, one {a} =1 {b} few {c} few {d} fiew {e} =1.5 {f} other {g}}`)
    == [("a", :beaten_by_exact), ("d", :duplicate), ("e", :not_a_category), ("f", :uncountable)]
  expect dead_in(`{n, selectordinal, =1 {a} two {b} other {c}}`) == [("b", :not_an_ordinal)]
  expect dead_in(`{g, select, female {{g, select, female {a} male {b} other {c}}} other {d}}`)
    == [("b", :shut_out), ("c", :shut_out)]
}

test "few survives =3 through =10, because of 103" {
  expect dead_in(`{n, plural, =3 {} =4 {} =5 {} =6 {} =7 {} =8 {} =9 {} =10 {} few {} other {}}`)
    == []
}

test "what's inside a dead branch isn't reported again" {
  expect dead_in(`{n, plural, fiew {{g, select, other {x}}} other {}}`).size == 1
}

test "a branch is dead just when trying every number never reaches it" (seed: u32) {
  draft = drafts.grow(seed)
  message = parse(drafts.write(draft))
  reached = plain.arms_reached(plain.trials(draft))
  dead = dead_branches(message, unfold(message).steps()).map(it => it.id)
  for position, choice in message.choices {
    is_open = choice.parent.map(parent => reached.has((parent.choice, parent.branch))) else true
    for branch in 0..choice.branches.size {
      expect dead.has(BranchId { choice: position, branch })
        == (is_open and not reached.has((position, branch)))
    }
  }
}

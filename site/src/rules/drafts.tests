// Generated messages, and a slow, plain formatter for them that shares no code with the page.
import random
import ./choosing { Value }
import ./reading { Values }

// Two variables at most, so that choices often depend on the same one.
pub type Draft =
  | words(Int)
  | name
  | plural(offset: Int, arms: List<(Label, List<Draft>)>)
  | select(arms: List<(Gender, List<Draft>)>)

pub table Label | written: Str {
  zero          | "zero"
  one           | "one"
  two           | "two"
  few           | "few"
  many          | "many"
  other         | "other"
  exactly_0     | "=0"
  exactly_2     | "=2"
  exactly_103   | "=103"
  exactly_411   | "=411"
}

pub type Gender = female | male | other

// Grown from a seed, since generated lists are long and flat, and so only meet the page's limits.
pub fn grow(seed: u32) -> List<Draft> {
  var rng = random.new(seed)
  grow_wording(edit rng, 3)
}

fn grow_wording(edit rng: random.Rng, depth: Int) -> List<Draft> {
  var drafts = List<Draft>()
  for _ in 0..=rng.below(2) {
    if rng.below(4) >= depth {
      drafts.push(if rng.below(3) == 0 { :name } else { :words(rng.below(1000)) })
    } else if rng.below(3) == 0 {
      var arms = List<(Gender, List<Draft>)>()
      for _ in 0..=rng.below(3) {
        arms.push((Gender.all[rng.below(3)], grow_wording(edit rng, depth - 1)))
      }

      drafts.push(:select(arms))
    } else {
      var arms = List<(Label, List<Draft>)>()
      for _ in 0..=rng.below(6) {
        arms.push((Label.all[rng.below(10)], grow_wording(edit rng, depth - 1)))
      }

      if rng.below(4) > 0 { arms.push((:other, grow_wording(edit rng, depth - 1))) }
      drafts.push(:plural(max(0, rng.below(6) - 3), arms))
    }
  }

  drafts
}

pub fn write(drafts: [Draft]) -> Text {
  drafts
    .map(draft => match draft {
      :words(which) => "ك{which} "
      :name => `{name}`
      :plural(offset, arms) => {
        branches = arms.map(((label, inner)) => "{label.written} \{#;{write(inner)}} ")
        "\{n, plural, offset:{offset} {branches.join("")}}"
      }
      :select(arms) => {
        branches = arms.map(((gender, inner)) => "{gender.name}\{{write(inner)}}")
        "\{g,select,{branches.join("")}}"
      }
    })
    .join("")
}

// This goes by how the number is written, as the brief does.
fn form_of(count: Int) -> Str {
  written = count.abs().zero_pad(2)
  ending = written[written.size - 2..]
  if written == "00" { return "zero" }
  if written == "01" { return "one" }
  if written == "02" { return "two" }
  if ending < "03" { "other" } else if ending <= "10" { "few" } else { "many" }
}

pub fn say(drafts: [Draft], count: Int, gender: Str) -> Text {
  var text = ""
  for draft in drafts {
    match draft {
      :words(which) => text.add("ك{which} ")
      :name => text.add(`{name}`)
      :plural(offset, arms) => {
        tried: List<Text> = ["={count}", form_of(count - offset), "other"]
        found = tried.filter_map(key => arms.first_where(arm => arm.0.written == key)).first()
        text.add(found.map(arm => "{count - offset};{say(arm.1, count, gender)}") else "∅")
      }
      :select(arms) => {
        tried: List<Text> = [gender, "other"]
        found = tried.filter_map(key => arms.first_where(arm => arm.0.name == key)).first()
        text.add(found.map(arm => say(arm.1, count, gender)) else "∅")
      }
    }
  }

  text
}

pub fn say_for(drafts: [Draft], values: Values) -> Text {
  count = if values.get("n") is some(:number(n)) { n } else { 0 }
  gender = if values.get("g") is some(:word(word)) { word } else { "unknown" }
  say(drafts, count, gender)
}

pub fn values_of(count: Int, gender: Value) -> Values {
  var values = Values()
  values["n"] = :number(count)
  values["g"] = gender
  values
}

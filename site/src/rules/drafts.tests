// Generated messages. plain.tests says what each one means.
import random

pub type Draft = words(Int) | placeholder(Text) | sign | fork(Fork)

// `position` counts the forks in the order that they're written.
pub data Fork {
  position: Size,
  variable: Text,
  keyword: Text,
  offset: Int,
  arms: List<Arm>,
  is_english: Bool = false,
}

pub data Arm { key: Text, wording: List<Draft> }

// The model tries every number below this, which is two hundreds past the largest exact key.
pub const numbers_tried = 620

// Each masculine word, with its feminine.
pub const genders: List<(Text, Text)> = [
  ("male", "female"), ("Male", "Female"), ("MALE", "FEMALE"),
  ("masculine", "feminine"), ("Masculine", "Feminine"), ("MASCULINE", "FEMININE"),
]

const categories: List<Text> = ["zero", "one", "two", "few", "many", "other"]
const odd_keys: List<Text> = ["fiew", "=1.5"]
const names: List<Text> = ["name", "name", "place", "n", "g"]

// Grown from a seed, since generated lists are long and flat, and so only meet the page's limits.
// Half of them have one count and one select, so that choices often depend on the same variable.
// Each offset is at most twice `offset_step`.
pub fn grow(seed: u32, offset_step: Int = 1) -> List<Draft> {
  var grower = grower_for(seed, offset_step)
  grower.wording(3)
}

// An Arabic message, and an English one that has some keys of its own and never lacks an `other`.
// They're shallower than a message alone, since the model multiplies their values.
pub fn grow_both(seed: u32) -> (List<Draft>, List<Draft>) {
  var grower = grower_for(seed, 1)
  arabic = grower.wording(2)
  grower.is_english = true
  grower.forks = 0
  grower.exacts[4] = "={grower.rng.below(412)}"
  grower.select_keys.push("video")
  (arabic, grower.wording(2))
}

fn grower_for(seed: u32, offset_step: Int) -> Grower {
  var rng = random.new(seed)
  has_second_variables = rng.below(2) == 0
  exacts: List<Text> = ["=0", "=2", "=103", "=411", "={rng.below(412)}"]
  (masculine, feminine) = genders[rng.below(genders.size)]

  // The fourth word may be another spelling of a gender, or only look like one.
  strays: List<Text> = ["few", "femal", "mALE", "Male", "FEMININE"]
  select_keys: List<Text> = [feminine, masculine, "other", strays[rng.below(strays.size)]]
  Grower { rng, has_second_variables, exacts, select_keys, offset_step }
}

type Grower {
  rng: random.Rng,
  has_second_variables: Bool,
  exacts: List<Text>,
  select_keys: List<Text>,
  offset_step: Int,
  forks: Size = 0,
  is_english: Bool = false,
}

fn Grower.one_in(edit self, count: Int) -> Bool { @rng.below(count) == 0 }

fn Grower.one_of(edit self, texts: [Text]) -> Text { texts[@rng.below(texts.size)] }

fn Grower.wording(edit self, depth: Int) -> List<Draft> {
  var drafts = List<Draft>()
  for _ in 0..=@rng.below(2) {
    drafts.push(if @rng.below(4) < depth { :fork(@fork(depth - 1)) } else { @leaf() })
  }

  drafts
}

fn Grower.leaf(edit self) -> Draft {
  if @one_in(3) { return :placeholder(@one_of(names)) }
  if @one_in(10) { :sign } else { :words(@rng.below(1000)) }
}

fn Grower.fork(edit self, depth: Int) -> Fork {
  position = @forks
  @forks += 1
  is_second = @has_second_variables and @one_in(2)
  if @one_in(3) {
    var arms = List<Arm>()
    for _ in 0..=@rng.below(3) {
      arms.push(Arm { key: @one_of(@select_keys), wording: @wording(depth) })
    }

    if @is_english { arms.push(Arm { key: "other", wording: @wording(depth) }) }
    variable = if is_second { "h" } else { "g" }
    return Fork { position, variable, keyword: "select", offset: 0, arms, is_english: @is_english }
  }

  // The second count has no offset and only small exact keys, which keeps the tree within its
  // limit.
  keys = categories + if is_second { @exacts[..2] } else { @exacts[..] }
  var arms = List<Arm>()
  for _ in 0..=@rng.below(6) {
    key = if @one_in(20) { @one_of(odd_keys) } else { @one_of(keys) }
    arms.push(@counted_arm(key, depth))
  }

  if @is_english or not @one_in(4) { arms.push(@counted_arm("other", depth)) }
  Fork {
    position,
    variable: if is_second { "m" } else { "n" },
    keyword: if @one_in(6) { "selectordinal" } else { "plural" },
    offset: if is_second { 0 } else { max(0, @rng.below(6) - 3) * @offset_step },
    arms,
    is_english: @is_english,
  }
}

fn Grower.counted_arm(edit self, key: Text, depth: Int) -> Arm {
  opening: List<Draft> = if @one_in(5) { [] } else { [:sign] }
  Arm { key, wording: opening + @wording(depth) }
}

pub fn write(drafts: [Draft]) -> Text {
  drafts
    .map(draft => match draft {
      :words(which) => "ك{which} "
      :placeholder(name) => "\{{name}};"
      :sign => "#;"
      :fork(fork) if fork.keyword == "select" => {
        branches = fork.arms.map(arm => "{arm.key}\{{write(arm.wording)}}")
        "\{{fork.variable},select,{branches.join("")}}"
      }
      :fork(fork) => {
        branches = fork.arms.map(arm => "{arm.key} \{{write(arm.wording)}} ")
        "\{{fork.variable}, {fork.keyword}, offset:{fork.offset} {branches.join("")}}"
      }
    })
    .join("")
}

// How one plural or select picks a branch for a value. Everything that the page says about which
// branch is taken comes from `Rule.route`.
import ./plurals { Category, Language, category_of, english_category_of, english_ordinal_of }

// The page tries numbers beyond the largest exact key, and every number up to the largest offset.
pub const max_exact = 999_999_999_999
pub const max_offset = 1000

pub type Offset = Int where 0 <= it <= max_offset

// What the app passes for a variable. `unlisted` is any word that the message never mentions.
pub type Value = number(Int) | word(Text) | unlisted

// What's written in front of a branch. `uncountable` is one such as =1.5 or =-1, which ICU allows
// though no whole number equals it.
pub type Key = exact(Int) | category(Category) | word(Text) | uncountable(Text)

// A select's `other` is the same key as a plural's.
pub const other = Key.category(:other)

pub table Kind | keyword: Str {
  plural       | "plural"
  ordinal      | "selectordinal"
  select       | "select"
}

pub data Rule { kind: Kind, offset: Offset = 0, keys: List<Key>, language: Language = :arabic }

// Where a value ends up: in the branch that it asked for, in `other` for want of that, or nowhere
// because `other` is missing too. Each number is a position among the rule's keys.
pub type Landing = own(Size) | fallback(Size) | nowhere

pub data Route { wanted: Key, landing: Landing }

pub fn Value.label(self) -> Text {
  match self {
    :number(count) => count.with_commas()
    :word(word) => word
    :unlisted => "anything else"
  }
}

pub fn Key.label(self) -> Text {
  match self {
    :exact(number) => "={number}"
    :category(category) => category.name
    :word(word) => word
    :uncountable(number) => "={number}"
  }
}

// Sorts keys as a reviewer expects them: exact numbers, words, and then zero through other.
pub fn Key.rank(self) -> (Int, Int) {
  match self {
    :exact(number) => (0, number)
    :word(_) | :uncountable(_) => (1, 0)
    :category(category) => (2, Int(category))
  }
}

// Arabic words its ordinals all alike, so its selectordinal has no category but `other`.
pub fn Rule.category(self, count: Int) -> Category {
  claim if @language == :arabic and @kind == :plural { result == category_of(count - @offset) }
  claim if @language == :arabic and @kind == :ordinal { result == :other }
  claim if @language == :english and @kind == :plural {
    result == english_category_of(count - @offset)
  }

  claim if @language == :english and @kind == :ordinal {
    result == english_ordinal_of(count - @offset)
  }

  match (@language, @kind) {
    (:arabic, :plural) => category_of(count - @offset)
    (:english, :plural) => english_category_of(count - @offset)
    (:english, :ordinal) => english_ordinal_of(count - @offset)
    (:arabic, :ordinal) | (_, :select) => :other
  }
}

// Returns the key that a value asks for. An exact key is compared before the offset is taken off.
fn Rule.wanted_by(self, value: Value) -> Key {
  match value {
    :number(count) if @keys.has(:exact(count)) => :exact(count)
    :number(count) => :category(@category(count))
    :word(word) => :word(word)
    :unlisted => other
  }
}

pub fn Rule.route(self, value: Value) -> Route {
  // An exact-number branch always beats a plural category, wherever it's written.
  claim if value is :number(count) {
    if @keys.has(:exact(count)) {
      result.landing is :own(branch) and @keys[branch] == :exact(count)
    } else {
      result.wanted == :category(@category(count))
    }
  }

  claim if value is :word(word) { result.wanted == :word(word) }
  claim if value is :unlisted { result.wanted == other }
  claim match result.landing {
    :own(branch) => @keys.find(result.wanted) == branch
    :fallback(branch) => not @keys.has(result.wanted) and @keys.find(other) == branch
    :nowhere => not @keys.has(result.wanted) and not @keys.has(other)
  }

  wanted = @wanted_by(value)
  if @keys.find(wanted) is some(branch) { return Route { wanted, landing: :own(branch) } }
  if @keys.find(other) is some(branch) { return Route { wanted, landing: :fallback(branch) } }
  Route { wanted, landing: :nowhere }
}

pub fn Route.branch(self) -> Size? {
  match @landing {
    :own(branch) | :fallback(branch) => branch
    :nowhere => none
  }
}

// Whether the rule lacks the branch that the value asked for.
pub fn Route.is_missing(self) -> Bool {
  claim result == (@landing is :fallback(_) or @landing == :nowhere)

  @landing is not :own(_)
}

// Whether the offset takes a number below zero, with no exact branch to spare the reader that.
pub spec fn counts_below_zero(rule: Rule, count: Int) -> Bool {
  count >= 0 and count - rule.offset < 0 and not rule.keys.has(:exact(count))
}

// The harm to rule out is a reader who gets the wrong form of a noun while the page shows nothing
// amiss. Whatever branch a number reaches unflagged was written for that number or its category.
pub proof fn no_silent_fallback(rule: Rule, count: Int) {
  require rule.language == :arabic and rule.kind == :plural and count >= 0

  spec route = rule.route(:number(count))
  claim if not route.is_missing() {
    route.branch() is some(branch)
      and (rule.keys[branch] == :exact(count)
        or rule.keys[branch] == :category(category_of(count - rule.offset)))
  }
}

// The page tries `unlisted` in place of all the words that a select doesn't mention.
pub proof fn unlisted_stands_for_other_words(rule: Rule, word: Text) {
  require not rule.keys.has(:word(word))
  claim rule.route(:word(word)).branch() == rule.route(:unlisted).branch()
}

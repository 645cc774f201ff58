// A message once it has been parsed. Its choices are kept in one list, in the order that they
// begin in the source, and everything else refers to them by position.
import ./choosing { Key, Rule }

// A range of the source's bytes.
pub data Span { start: Size, end: Size }

pub type Part =
  | text(Text)
  // `is_plain` is false if a format such as percent or date decides how the value looks.
  | placeholder(name: Text, is_plain: Bool)
  // A # that stands for the count of the plural at this position.
  | count_sign(choice: Size)
  // A # in a select inside a plural. It looks like a count, but ICU prints it as it is.
  | stray_sign
  | choice(Size)

pub data BranchId { choice: Size, branch: Size }

// `span` runs from the key to the closing brace, and `wording` is what's between the braces.
pub data Branch { parts: List<Part>, span: Span, wording: Span }

// Each of the rule's keys belongs to the branch at the same position.
pub data Choice {
  variable: Text,
  rule: Rule,
  branches: List<Branch>,
  span: Span,
  parent: BranchId?,
}

pub data Message {
  source: Text,
  parts: List<Part>,
  choices: List<Choice>,
  // The choices of the English, which gets the same values. They add to the variables and values
  // that are tried, and are never followed.
  partners: List<Choice> = [],
}

pub fn Message.beside(self, english: Message) -> Message {
  Message { ..self, partners: english.choices }
}

pub spec fn Message.all_choices(self) -> [Choice] { @choices + @partners }

pub fn Choice.takes_number(self) -> Bool { @rule.kind != :select }

fn Choice.counts(self, variable: Str) -> Bool { @variable == variable and @takes_number() }

pub fn Message.branch(self, id: BranchId) -> read Branch { @choices[id.choice].branches[id.branch] }

pub fn Message.key(self, id: BranchId) -> Key { @choices[id.choice].rule.keys[id.branch] }

pub fn Message.text_of(self, span: Span) -> Str { @source[span.start..span.end] }

// The variables that choices depend on, in the order that they first appear.
pub fn Message.variables(self) -> List<Text> {
  claim every choice in @all_choices() { result.has(choice.variable) }

  var names = List<Text>()
  for name in @choices.map(it => it.variable) + @partners.map(it => it.variable) {
    if not names.has(name) { names.push(name) }
  }

  names
}

// Every name that's written in the message, whether or not any values reach it.
pub fn Message.names(self) -> Set<Text> {
  var names = Set.of(@choices.map(choice => choice.variable))
  for part in @parts + @choices.flat_map(choice => choice.branches.flat_map(it => it.parts)) {
    if part is :placeholder(name, _) { names.add(name) }
  }

  names
}

pub fn Message.is_number(self, variable: Str) -> Bool {
  @choices.any(it => it.counts(variable)) or @partners.any(it => it.counts(variable))
}

pub fn Message.rules_for(self, variable: Str) -> List<Rule> {
  rules_in(@choices, variable) + rules_in(@partners, variable)
}

fn rules_in(choices: [Choice], variable: Str) -> List<Rule> {
  choices.filter(choice => choice.variable == variable).map(choice => choice.rule)
}

// The keys that enclose a branch, outermost first, and then its own.
pub fn Message.keys_to(self, id: BranchId?) -> List<Key> {
  branch = id else return []
  @keys_to(@choices[branch.choice].parent) + [@key(branch)]
}

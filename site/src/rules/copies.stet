// Finds the branches that were copied from `other` and never reworded, since each hides a fallback.
import ./choosing { Key, other }
import ./genders { is_feminine, is_masculine }
import ./message { Message }
import ./unfolding { Sentence }

// `through` holds the positions of the sentences that go through the branch.
pub data CopiedBranch { key: Key, through: List<Size> }

// The copies in one choice, apart from those that nothing reaches.
pub fn copies_in(message: Message, sentences: [Sentence], position: Size) -> List<CopiedBranch> {
  choice = message.choices[position]
  original = choice.rule.keys.find(other) else return []
  wording = message.text_of(choice.branches[original].wording)
  var copies = Map<Size, CopiedBranch>()
  for branch, key in choice.rule.keys {
    if message.text_of(choice.branches[branch].wording) != wording { continue }
    if should_differ(message, choice.variable, key) {
      copies[branch] = CopiedBranch { key, through: [] }
    }
  }

  if copies.is_empty() { return [] }
  for at, sentence in sentences {
    step = sentence.reading.steps.first_where(it => it.choice == position) else continue
    branch = step.route.branch() else continue
    if edit copies.get(branch) is some(copied) { copied.through.push(at) }
  }

  copies.values().filter(copied => not copied.through.is_empty())
}

// Whether a branch is expected to be worded unlike `other`, which serves as the masculine.
fn should_differ(message: Message, variable: Str, key: Key) -> Bool {
  if key is :category(_) { return key != other }
  is_in_english = message.partners.any(it => it.variable == variable and it.rule.keys.has(key))
  is_feminine(key) or (key is :word(_) and is_in_english and not is_masculine(key))
}

// Compares the branches that a message has with those that its values ask for.
import ./choosing { Key, Rule, counts_below_zero }
import ./message { BranchId, Message }
import ./reading { Step, enters }
import ./representatives { representatives_of }
import ./unfolding { Unfolding, arrives }

pub type Reason =
  | duplicate
  | not_a_category
  | uncountable
  | not_an_ordinal
  | beaten_by_exact
  | shut_out

pub data DeadBranch { id: BranchId, reason: Reason }

// The keys that some steps ask a choice for in vain. A category isn't among them if exact branches
// take all of its numbers.
pub fn missing_keys(steps: [Step], choice: Size) -> List<Key> {
  claim every key: Key {
    result.has(key) == steps.any(step => {
      step.choice == choice and step.route.wanted == key and step.route.is_missing()
    })
  }

  var keys = List<Key>()
  for step in steps {
    key = step.route.wanted
    if step.choice == choice and step.route.is_missing() and not keys.has(key) { keys.push(key) }
  }

  keys
}

// The numbers that come to a choice and count below zero there, in rising order.
pub fn numbers_below_zero(unfolding: Unfolding, position: Size, rule: Rule) -> List<Int> {
  claim every count: Int {
    result.has(count) == (counts_below_zero(rule, count) and arrives(unfolding, position, count))
  }

  if rule.offset == 0 { return [] }
  limbs = unfolding.limbs.filter(limb => limb.step().choice == position)
  arriving = Set.of(limbs.flat_map(limb => limb.representatives))
  var numbers = List<Int>()
  for count in 0..rule.offset {
    if arriving.has(:number(count)) and not rule.keys.has(:exact(count)) { numbers.push(count) }
  }

  numbers
}

pub spec fn is_entered(steps: [Step], id: BranchId) -> Bool {
  any step in steps { enters(step, id) }
}

// Whether none of the steps enters this branch, though they enter any branch that it's inside.
pub spec fn is_dead(message: Message, steps: [Step], id: BranchId) -> Bool {
  message.choices.get(id.choice) is some(choice)
    and id.branch < choice.branches.size
    and not is_entered(steps, id)
    and if choice.parent is some(parent) { is_entered(steps, parent) }
}

pub spec fn lists(dead: [DeadBranch], id: BranchId) -> Bool {
  any it in dead { it.id == id }
}

// The branches that no value reaches, apart from those inside another such branch.
pub fn dead_branches(message: Message, steps: [Step]) -> List<DeadBranch> {
  claim every id: BranchId { lists(result, id) == is_dead(message, steps, id) }

  reached = Set.of(steps.filter_map(step => step.branch()))

  var dead = List<DeadBranch>()
  for position, choice in message.choices {
    invariant every id: BranchId {
      lists(dead, id) == (id.choice < position and is_dead(message, steps, id))
    }

    if choice.parent is some(parent) and not reached.has(parent) { continue }
    for branch in 0..choice.branches.size {
      invariant every it: BranchId {
        lists(dead, it)
          == ((it.choice < position or (it.choice == position and it.branch < branch))
            and is_dead(message, steps, it))
      }

      id = BranchId { choice: position, branch }
      if not reached.has(id) {
        dead.push(DeadBranch { id, reason: reason_for(message, id) })
      }
    }
  }

  dead
}

fn reason_for(message: Message, id: BranchId) -> Reason {
  choice = message.choices[id.choice]
  key = message.key(id)
  if choice.rule.keys.find(key) != id.branch { return :duplicate }
  match key {
    :uncountable(_) => :uncountable
    :word(_) if choice.takes_number() => :not_a_category
    :category(category) if choice.rule.kind == :ordinal and category != :other => :not_an_ordinal
    else => if is_reached_alone(message, id) { :shut_out } else { :beaten_by_exact }
  }
}

// Whether some value would take the branch if no other choice stood in the way.
fn is_reached_alone(message: Message, id: BranchId) -> Bool {
  choice = message.choices[id.choice]
  representatives_of(message, choice.variable)
    .any(value => choice.rule.route(value).branch() == id.branch)
}

// The tree that a generated message should have, by the plain model.
import ./choosing { Value }
import ./drafts { Draft, numbers_tried }
import ./plain { Turn, words_for }

// `trail` has the heading of each line above this one, and then its own.
pub data Line { trail: List<Text>, reaching: List<Value> = [], sentence: Text? = none }

// Returns every line that some values reach.
pub fn lines(drafts: [Draft]) -> List<Line> {
  trials = plain.trials(drafts)
  forks = plain.forks_in(drafts)
  reached = plain.arms_reached(trials)
  var ways_on = Map<List<Turn>, Set<Turn>>()
  for trial in trials {
    turns = trial.saying.turns
    for depth, turn in turns {
      ways_on.get_or_insert(turns[..depth].list(), Set()).add(turn)
    }
  }

  var lines = Map<List<Text>, Line>()
  for trial in trials {
    turns = trial.saying.turns
    var trail = List<Text>()
    for depth, turn in turns {
      says_nothing_new = turn.taken == turn.wanted
        and turns[..depth].any(it => it.variable == turn.variable and it.wanted == turn.wanted)
        and ways_on[turns[..depth].list()].size == 1
        and List
          .filled_by(forks[turn.fork].arms.size, arm => Size(arm))
          .all(arm => reached.has((turn.fork, arm)))
      if says_nothing_new { continue }

      trail.push("{turn.variable}: {words_for(turn)}")
      edit line = lines.get_or_insert(trail, Line { trail })
      alike = trial.alike[turn.variable]
      if not line.reaching.has(alike[0]) { line.reaching.extend(alike) }
    }

    edit leaf = lines.get_or_insert(trail, Line { trail })
    if leaf.sentence is none { leaf.sentence = trial.saying.text }
  }

  lines.values()
}

pub fn numbers_in(range: Str) -> List<Int> {
  ends = range.replace(",", "").split_text("–").list().filter_map(end => end.to_int())
  List.filled_by(ends[ends.size - 1] - ends[0] + 1, i => ends[0] + i)
}

// Reads back words such as "3–10, 103–110, …". They have to give the first numbers that reach the
// line with none left out, and to trail off just if the numbers never end.
pub fn Line.is_described_by(self, words: Str) -> Bool {
  numbers = @reaching.filter_map(value => if value is :number(n) { some(n) } else { none }).sorted()
  if numbers.is_empty() {
    return words == if @reaching.has(:unlisted) { "any other value" } else { "" }
  }

  ranges = words.strip_suffix(", …") else words
  listed = ranges.split_text(", ").list().flat_map(numbers_in)
  never_end = numbers.any(n => n >= numbers_tried - 100)
  words.ends_with("…") == never_end
    and if never_end { numbers.starts_with(listed) } else { numbers == listed }
}

test "the numbers beside a line are read back strictly" {
  line = Line { trail: [], reaching: [3, 4, 6, 603].map(n => Value.number(n)) }
  expect line.is_described_by("3–4, 6, …")
  expect not ["3–6, …", "4, 6, …", "3–4, 6", "3–4, 6, 603"].any(it => line.is_described_by(it))
}

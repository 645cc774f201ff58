// Prints numbers as ranges.
import ./representatives { Horizon }

data Run { first: Int, last: Int }

// Some numbers as a reader sees them. `goes_on` says that there are more, without end.
pub type Listing { runs: List<Run>, pub readonly goes_on: Bool }

spec fn covers(runs: [Run], number: Int) -> Bool {
  any run in runs { run.first <= number <= run.last }
}

pub spec fn Listing.shows(self, number: Int) -> Bool { covers(@runs, number) }

const runs_shown = 2

// Lists all the numbers that some representatives stand for, or the first few if they never end.
pub fn list_represented(horizon: Horizon, representatives: [Int]) -> Listing {
  claim every n: Int {
    if result.shows(n) { representatives.has(n) }
  }

  claim result.goes_on or every n in representatives { result.shows(n) }
  claim representatives.is_empty() or not result.runs.is_empty()

  goes_on = representatives.any(n => n >= horizon.dense_end - 100 and not horizon.exacts.has(n))
  if not goes_on { return Listing { runs: runs_of(representatives), goes_on } }

  // A run that touches the end of the dense representatives may go on, so it can't be given an end.
  runs = runs_of(representatives).filter(run => run.last < horizon.dense_end - 1)
  if not runs.is_empty() {
    return Listing { runs: runs.first_items(runs_shown), goes_on }
  }

  // Past the dense representatives, numbers that weren't tried may lie between one and the next.
  firsts = representatives[..representatives.count(n => n < horizon.dense_end).clamp(1, 3)]
  Listing { runs: firsts.map(n => Run { first: n, last: n }), goes_on }
}

// Lists some numbers in full.
pub fn list_all(numbers: [Int]) -> Listing {
  claim every n: Int { result.shows(n) == numbers.has(n) }

  Listing { runs: runs_of(numbers), goes_on: false }
}

fn runs_of(numbers: [Int]) -> List<Run> {
  claim every n: Int { covers(result, n) == numbers.has(n) }

  var runs = List<Run>()
  for n in numbers {
    invariant every run in runs { run.first <= run.last }

    if runs.last()?.last == n - 1 {
      runs[runs.size - 1].last = n
    } else {
      runs.push(Run { first: n, last: n })
    }
  }

  runs
}

pub fn Listing.ranges(self) -> List<Text> { @runs.map(run => run.text()) }

// As in "3–10, 103–110, …".
pub fn Listing.text(self) -> Text {
  listed = @ranges().join(", ")
  if @goes_on { "{listed}, …" } else { listed }
}

fn Run.text(self) -> Text {
  if @first == @last {
    @first.with_commas()
  } else {
    "{@first.with_commas()}–{@last.with_commas()}"
  }
}

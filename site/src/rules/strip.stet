// The strip of whole numbers, and the branches that each one takes.
import ./choosing { Route }
import ./message { Message }
import ./reading { Step, Values, follow }

// A hundred, and enough of the next to show that its 03 is few and its 11 is many.
pub const length = 120

// A cell has several steps if several plurals count the same variable, and none if the sentence
// never asks for it.
pub data Cell { number: Int, steps: List<Step> }

// Varies one variable, while the others keep their values.
pub fn cells(message: Message, values: Values, variable: Str, first: Int) -> List<Cell> {
  claim result.size == length
  claim every at, cell in result { cell.number == first + at }
  claim every cell in result {
    every step in cell.steps {
      message.choices.get(step.choice) is some(choice)
        and choice.rule.route(:number(cell.number)) == step.route
    }
  }

  var strip = List<Cell>()
  for at in 0..length {
    strip.push(cell_for(message, copy values, variable, first + at))
  }

  strip
}

fn cell_for(message: Message, take values: Values, variable: Str, number: Int) -> Cell {
  values[variable] = :number(number)
  steps = follow(message, values).steps
  Cell { number, steps: steps.filter(step => message.choices[step.choice].variable == variable) }
}

// The route that a cell is colored by. A fallback is never hidden by a later step that went well.
pub fn Cell.main_route(self) -> Route? {
  claim (result is none) == @steps.is_empty()
  claim if result is some(route) {
    @steps.any(step => step.route == route)
      and route.is_missing() == @steps.any(step => step.route.is_missing())
  }

  if @steps.first_where(step => step.route.is_missing()) is some(step) { return step.route }
  @steps.last()?.route
}

// Where the strip starts so as to show a number. It stays where it is if it can.
pub fn start_for(number: Int, current: Int) -> Int {
  require number >= 0
  claim result <= number < result + length

  if current <= number < current + length { current } else { number - number % 100 }
}

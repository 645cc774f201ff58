// The strip of whole numbers, and the branches that each one takes.
import ./choosing { Route }
import ./message { Message }
import ./outline { key_text, standing_of }
import ./reading { Step, Values, follow }

// A hundred, and enough of the next to show that its 03 is few and its 11 is many.
pub const length = 120

// A cell has several steps if several plurals count the same variable, and none if the sentence
// never asks for it.
pub data Cell { number: Int, steps: List<Step> }

// Varies one variable, while the others keep their values.
pub fn cells(message: Message, values: Values, variable: Str, first: Int) -> List<Cell> {
  claim result.size == length
  claim every at, cell in result { cell.number == first + at }
  claim every cell in result {
    every step in cell.steps {
      message.choices.get(step.choice) is some(choice)
        and choice.rule.route(:number(cell.number)) == step.route
    }
  }

  // No step is left out of a cell, if it depends on the variable.
  claim every cell in result {
    cell.steps == follow(message, with_count(values, variable, cell.number)).steps
      .filter(step => message.choices[step.choice].variable == variable)
  }

  var strip = List<Cell>()
  for at in 0..length { strip.push(cell_for(message, values, variable, first + at)) }

  strip
}

fn with_count(take values: Values, variable: Str, number: Int) -> Values {
  claim result.get(variable) == :number(number)
  claim every name: Text {
    name == variable or result.get(name) == (old values).get(name)
  }

  values[variable] = :number(number)
  values
}

fn cell_for(message: Message, values: Values, variable: Str, number: Int) -> Cell {
  steps = follow(message, with_count(values, variable, number)).steps
  Cell { number, steps: steps.filter(step => message.choices[step.choice].variable == variable) }
}

// The route that a cell is colored by. A fallback is never hidden by a later step that went well.
pub fn Cell.main_route(self) -> Route? {
  claim (result is none) == @steps.is_empty()
  claim if result is some(route) {
    @steps.any(step => step.route == route)
      and route.is_missing() == @steps.any(step => step.route.is_missing())
  }

  if @steps.first_where(step => step.route.is_missing()) is some(step) { return step.route }
  @steps.last()?.route
}

// What a cell's label and tooltip say. Every step is named, and so is every fallback.
pub fn Cell.caption(self) -> Text {
  claim every step in @steps {
    result.contains(match step.route.landing {
      :own(_) => step.route.wanted.label()
      :fallback(_) => "{step.route.wanted.label()} → other"
      :nowhere => "{step.route.wanted.label()} → nothing"
    })
  }

  if @steps.is_empty() { return "not counted" }
  @steps.map(step => key_text(step.route.wanted, standing_of(step.route))).join(", ")
}

// Where the strip starts so as to show a number. It stays where it is if it can.
pub fn start_for(number: Int, current: Int) -> Int {
  require number >= 0
  claim result <= number < result + length

  if current <= number < current + length { current } else { number - number % 100 }
}

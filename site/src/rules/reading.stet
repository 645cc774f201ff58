// Formats a message for given values, as an app would, and records each choice that's made.
import ./choosing { Route, Value }
import ./message { BranchId, Message, Part }

pub type Values = Map<Text, Value>

pub data Step { choice: Size, route: Route }

pub type Piece =
  | text(Text)
  // `shown` is less than the variable's value if it's a # in a plural that has an offset.
  | number(variable: Text, shown: Int)
  // A placeholder that the app fills in.
  | slot(name: Text)
  | stray_sign
  // Where a choice had no branch for the value, and no `other` either.
  | gap

pub data Reading { steps: List<Step> = [], pieces: List<Piece> = [] }

pub fn value_of(values: Values, variable: Str) -> Value { values.get(variable) else :unlisted }

// Whether these values really take this step.
pub spec fn is_taken(message: Message, values: Values, step: Step) -> Bool {
  message.choices.get(step.choice) is some(choice)
    and choice.rule.route(value_of(values, choice.variable)) == step.route
}

pub fn follow(message: Message, values: Values) -> Reading {
  claim every step in result.steps { is_taken(message, values, step) }

  var reading = Reading {}
  reading.add(message, message.parts, values)
  reading
}

fn Reading.add(edit self, message: Message, parts: [Part], values: Values) {
  proved require every step in @steps { is_taken(message, values, step) }
  claim every step in @steps { is_taken(message, values, step) }

  for part in parts {
    :choice(position) = part else {
      @pieces.push(piece_for(message, part, values))
      continue
    }

    choice = message.choices[position]
    route = choice.rule.route(value_of(values, choice.variable))
    @steps.push(Step { choice: position, route })
    if route.branch() is some(branch) {
      @add(message, choice.branches[branch].parts, values)
    } else {
      @pieces.push(:gap)
    }
  }
}

fn piece_for(message: Message, part: Part, values: Values) -> Piece {
  match part {
    :text(text) => :text(text)
    :stray_sign => :stray_sign
    :placeholder(name, true) if value_of(values, name) is :number(count) => :number(name, count)
    :placeholder(name, _) => :slot(name)
    :count_sign(position) => {
      choice = message.choices[position]
      :number(count) = value_of(values, choice.variable) else return :slot(choice.variable)
      :number(choice.variable, count - choice.rule.offset)
    }
    :choice(_) => panic("a choice is followed, and never shown")
  }
}

pub fn Step.branch(self) -> BranchId? { BranchId { choice: @choice, branch: try @route.branch() } }

// The placeholders that the sentence shows. A # counts as its plural's variable.
pub fn Reading.placeholders(self) -> List<Text> {
  @pieces.filter_map(piece => match piece {
    :number(name, _) | :slot(name) => some(name)
    else => none
  })
}

pub fn Reading.text(self) -> Text {
  @pieces
    .map(piece => match piece {
      :text(text) => text
      :number(_, shown) => "{shown}"
      :slot(name) => "\{{name}}"
      :stray_sign => "#"
      :gap => "∅"
    })
    .join("")
}

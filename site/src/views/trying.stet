// The controls for trying values, with the sentence that they make and the reasons for it.
import ../rules/choosing { Value }
import ../rules/message { Message }
import ../rules/outline { standing_of }
import ../rules/reading { Step, value_of }
import ../rules/samples { sample_values }
import ../rules/trial
import ../session
import ./wording { Chip, Wording }

// A browser's numbers are only exact up to about this many digits.
pub const max_count = 999_999_999_999_999

type Count = Int where 0 <= it <= max_count, "Type a whole number from 0 up, of at most 15 digits."

pub view Trial(message: Message) {
  <section class="panel trial" aria-labelledby="trial-title">
    <header>
      <h2 id="trial-title">"Try it"</h2>
      for variable in message.variables() {
        if value_of(session.values, variable) is :number(count) {
          <NumberField variable={variable} count={count}/>
        } else {
          <WordPicker variable={variable} offered={sample_values(message, variable)}/>
        }
      }
    </header>
    <div class="verdict" aria-live="polite">
      <p class="sentence"><Wording pieces={session.reading.pieces}/></p>
      <ol class="reasons">
        for i, step in session.reading.steps key i { <Reason message={message} step={step}/> }
      </ol>
    </div>
  </section>
}

view NumberField(variable: Str, count: Count) {
  <label class="control">
    <bdi>{variable}</bdi>
    <input
      type="number"
      min="0"
      aria-label={variable}
      value={count}
      on.input={session.pick(variable, :number(value))}
    />
    <small class="refusal">"Whole numbers only. Showing {count.with_commas()}."</small>
  </label>
}

view WordPicker(variable: Str, offered: [Value]) {
  <div class="control" role="group" aria-label={variable}>
    <bdi>{variable}</bdi>
    <div class="segmented">
      for i, choice in offered key i {
        <button
          class="small"
          aria-pressed={value_of(session.values, variable) == choice}
          on.click={session.pick(variable, choice)}
        >
          if choice is :word(word) { "{word}" } else { "anything else" }
        </button>
      }
    </div>
  </div>
}

// A word that takes its own branch needs no explaining.
view Reason(message: Message, step: Step) {
  choice = message.choices.get(step.choice) else return

  if step.route.wanted is :word(_) and not step.route.is_missing() { return }

  <li>
    <Chip branch_key={step.route.wanted} standing={standing_of(step.route)}/>
    <span>
      <bdi class="variable">{choice.variable}</bdi>
      ": {trial.why(choice.rule, value_of(session.values, choice.variable))}"
    </span>
  </li>
}

// The controls for trying values, with the sentence that they make and the reasons for it.
import ../rules/choosing { Value }
import ../rules/coverage { DeadBranch }
import ../rules/digits
import ../rules/findings
import ../rules/message { Message }
import ../rules/outline { standing_of }
import ../rules/reading { Step, value_of }
import ../rules/representatives { representatives_of }
import ../rules/review { Review }
import ../rules/trial
import ../session
import ./numbers { NumberStrip }
import ./sampling { SampleFields }
import ./wording { Chip, Wording }

// A browser's numbers are only exact up to about this many digits.
pub const max_count = 999_999_999_999_999

type Count = Int where 0 <= it <= max_count

// A count as it's typed. The browser's own number field would drop Arabic digits.
type Entry { count: Count }

Entry is Shown, FromText {
  fn text(self) -> Text { "{@count}" }
  fn read(text: Str) -> Entry? { Entry { count: try Count.of(try digits.read(text)) } }
}

pub view Trial(review: Review) {
  // The strip shows the number field that was last used.
  var last_used = ""

  live counts = review.message.variables().filter(name => review.message.is_number(name))
  live stripped = if @counts.has(@last_used) { some(@last_used) } else { @counts.first() }

  <section class="panel trial" aria-labelledby="trial-title">
    <header>
      <h2 id="trial-title">"Try it"</h2>
      for variable in review.message.variables() {
        if value_of(session.values, variable) is :number(count) {
          <NumberField
            variable={variable}
            count={count}
            is_on_strip={@counts.size > 1 and @stripped == variable}
            on.use={@last_used = variable}
          />
        } else {
          <WordPicker variable={variable} offered={representatives_of(review.message, variable)}/>
        }
      }
    </header>
    if @stripped is some(variable) and value_of(session.values, variable) is :number(count) {
      <NumberStrip key={variable} message={review.message} variable={variable} count={count}/>
    }
    <SampleFields review={review}/>
    <div class="verdict" aria-live="polite">
      if review.dead.first_where(it => it.id == session.dead_branch) is some(dead) {
        <DeadVerdict message={review.message} dead={dead}/>
      } else {
        <Verdict message={review.message}/>
      }
    </div>
  </section>
}

view NumberField(variable: Str, count: Count, is_on_strip: Bool, on.use) {
  var entry = Entry { count }

  // The text that her typing began from. The page may have written that, so the browser's undo has
  // to stop there, or it would join an earlier number onto it.
  var typed_over: Text? = none

  fn before_edit(event: TextEvent, text: Str) {
    if not event.input_type.starts_with("history") {
      if @typed_over is none { @typed_over = text }
    } else if @typed_over is none or (event.input_type == "historyUndo" and @typed_over == text) {
      event.prevent_default()
    }
  }

  // The number also changes by a click in the strip or the tree.
  task follow_count {
    restart on count

    if @entry.count != count { @typed_over = none }
    @entry = Entry { count }
  }

  fn step(distance: Int) {
    if Count.of(@entry.count + distance) is some(next) { session.pick(variable, :number(next)) }
  }

  <label class="control" class.on-strip={is_on_strip} on.focusin={on.use()}>
    <bdi>{variable}</bdi>
    <input
      inputmode="numeric"
      autocomplete="off"
      role="spinbutton"
      aria-label={variable}
      aria-valuemin="0"
      aria-valuenow={count}
      value={edit @entry}
      on.beforeinput={before_edit(event, value)}
      on.blur={@typed_over = none}
      on.input={session.pick(variable, :number(@entry.count))}
      on.keydown.up.prevent={step(1)}
      on.keydown.down.prevent={step(-1)}
    />
    <small class="refusal">"Whole numbers only. Showing {count.with_commas()}."</small>
  </label>
}

view WordPicker(variable: Str, offered: [Value]) {
  <div class="control" role="group" aria-label={variable}>
    <bdi>{variable}</bdi>
    <div class="segmented">
      for i, choice in offered key i {
        <button
          class="small"
          aria-pressed={value_of(session.values, variable) == choice}
          on.click={session.pick(variable, choice)}
        >
          {choice.label()}
        </button>
      }
    </div>
  </div>
}

view Verdict(message: Message) {
  <div class="said">
    <p class="sentence"><Wording pieces={session.reading.pieces}/></p>
    if session.english_reading is some(english) {
      <p class="original"><Wording pieces={english.pieces} language={:english}/></p>
    }
  </div>
  <ol class="reasons">
    for i, step in session.reading.steps key i { <Reason message={message} step={step}/> }
  </ol>
}

view DeadVerdict(message: Message, dead: DeadBranch) {
  <p class="said sentence">
    <del><Wording pieces={[:text(message.text_of(message.branch(dead.id).wording))]}/></del>
  </p>
  <ol class="reasons">
    <li>
      <Chip branch_key={message.key(dead.id)} standing={:dead}/>
      <span>"Nothing reaches this wording. {findings.explain(message, dead)}"</span>
    </li>
  </ol>
}

// A word that takes its own branch needs no explaining.
view Reason(message: Message, step: Step) {
  choice = message.choices.get(step.choice) else return

  if step.route.wanted is :word(_) and not step.route.is_missing() { return }

  <li>
    <Chip branch_key={step.route.wanted} standing={standing_of(step.route)}/>
    <span>
      <bdi class="variable">{choice.variable}</bdi>
      ": {trial.why(choice.rule, value_of(session.values, choice.variable))}"
    </span>
  </li>
}

// The fields for sample text, and what has been typed in them.
import ../rules/review { Review }
import ../rules/sample_texts { SampleTexts, names_to_sample }
import ../session

// They're kept by name, so they outlast a change of message.
var samples = SampleTexts()

pub fn sample_for(name: Str) -> Text? {
  :reviewed(review) = session.outcome else return none
  @samples.shown(review.message, name)
}

pub view SampleFields(review: Review) {
  live names = names_to_sample(review)

  if @names.is_empty() { return }

  <div class="samples" role="group" aria-label="Sample text">
    for name in @names {
      <label>
        <bdi>{name}</bdi>
        <input
          dir="auto"
          autocomplete="off"
          placeholder="Sample text"
          value={@samples.typed(name)}
          on.input={@samples.set(name, value)}
        />
      </label>
    }
  </div>
}

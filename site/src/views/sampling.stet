// The fields for sample text, and what has been typed in them.
import ../rules/review { Review }
import ../rules/sample_texts { SampleTexts, names_in_braces }

// They're kept by name, so they outlast a change of message.
pub var samples = SampleTexts()

pub view SampleFields(review: Review) {
  live names = names_in_braces(review)

  if @names.is_empty() { return }

  <div class="samples" role="group" aria-label="Sample text">
    for name in @names {
      <label>
        <bdi>{name}</bdi>
        <input
          dir="auto"
          autocomplete="off"
          placeholder="Sample text"
          value={@samples.typed(name)}
          on.input={@samples.set(name, value)}
        />
      </label>
    }
  </div>
}

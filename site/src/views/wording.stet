// The two things that every part of the page draws: a sentence, and the key of a branch.
import storage
import unicode
import ../rules/choosing { Key }
import ../rules/digits
import ../rules/markup
import ../rules/outline { Standing, key_text }
import ../rules/plurals { Language }
import ../rules/reading { Piece }
import ./sampling

live uses_eastern_digits = storage.slot("eastern_digits", false)

// The browser would go by the first letter, which in an Arabic sentence may be a brand's.
fn is_arabic(pieces: [Piece]) -> Bool {
  pieces.any(piece => piece is :text(text) and text.chars.any(c => unicode.script(c) == :arabic))
}

pub view Wording(pieces: [Piece], language: Language = :arabic) {
  live is_rtl = language == :arabic and is_arabic(pieces)
  live is_eastern = language == :arabic and @uses_eastern_digits.value

  <span
    class={if language == :arabic { "wording" } else { "english" }}
    dir={if @is_rtl { "rtl" } else if language == :english { "ltr" } else { "auto" }}
    lang={if @is_rtl { "ar" } else { "en" }}
  >
    if pieces.is_empty() { <i class="muted">"empty"</i> }
    for i, run in markup.runs_of(pieces) key i {
      if run.is_tag {
        <span class="markup">
          <bdi dir="ltr"><Pieces pieces={run.pieces} is_eastern={@is_eastern}/></bdi>
        </span>
      } else {
        <Pieces pieces={run.pieces} is_eastern={@is_eastern}/>
      }
    }
  </span>
}

view Pieces(pieces: [Piece], is_eastern: Bool) {
  for i, piece in pieces key i {
    match piece {
      :text(text) => "{text}"
      :number(_, shown) => <b class="count">{digits.write(shown, is_eastern: is_eastern)}</b>
      :slot(name) => if sampling.sample_for(name) is some(text) {
        <bdi class="slot sample">{text}</bdi>
      } else {
        <bdi class="slot">"\{{name}}"</bdi>
      }
      :stray_sign => <b class="fault">"#"</b>
      :gap => <bdi class="fault">"no wording"</bdi>
    }
  }
}

pub view DigitsSwitch() {
  <div class="segmented" role="group" aria-label="Digits">
    <button
      class="small"
      aria-label="Western digits"
      aria-pressed={not @uses_eastern_digits.value}
      on.click={@uses_eastern_digits.set(false)}
    >
      "123"
    </button>
    <button
      class="small"
      aria-label="Arabic-Indic digits"
      aria-pressed={@uses_eastern_digits.value}
      on.click={@uses_eastern_digits.set(true)}
    >
      "١٢٣"
    </button>
  </div>
}

// The style sheet has a color for each of these.
pub fn tone_of(key: Key) -> Text {
  match key {
    :exact(_) => "exact"
    :category(category) => category.name
    :word(_) | :uncountable(_) => "word"
  }
}

pub view Chip(branch_key: Key, standing: Standing = :direct) {
  <span class="key" data-tone={tone_of(branch_key)} data-standing={standing.name}>
    {key_text(branch_key, standing)}
  </span>
}

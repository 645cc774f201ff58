// What stands in for the tree when there's none to draw.
import scan
import ../rules/tokens { Mistake }
import ../rules/unfolding { max_limbs, max_steps }
import ./editor

pub view Blank() {
  <section class="panel notice">
    <h2>"Paste a message to unfold it"</h2>
    <p>
      "It should be in ICU MessageFormat, with plural and select branches nested as deep as you like."
    </p>
    <code>`{count, plural, one {…} two {…} few {…} many {…} other {…}}`</code>
  </section>
}

pub view Unreadable(source: Str, mistake: Mistake) {
  place = scan.position(source, mistake.span.start)

  <section class="panel notice">
    <h2>"This message can't be read yet"</h2>
    <p class="reason" role="alert">{mistake.reason}</p>
    <button on.click={await editor.put_caret_at(:arabic, mistake.span.start)}>
      "Go to line {place.line}, column {place.column}"
    </button>
  </section>
}

pub view TooTangled() {
  <section class="panel notice">
    <h2>"This message is too tangled to unfold"</h2>
    <p role="alert">
      "Its tree would have over {max_limbs.with_commas()} branches, or over {max_steps} choices in one sentence. "
      "Choices that stand side by side multiply, so try one part of it at a time."
    </p>
  </section>
}

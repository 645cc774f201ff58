// The panels that the message and its English are pasted into.
import icons { Icon }
import ../editing
import ../rules/plurals { Language }
import ../rules/rewriting
import ../session
import ./field { SourceField, field_id }
import ./undo_controls { UndoButtons }

pub fn put_caret_at(editor: Language, offset: Size) {
  // Taking the focus is what scrolls to the caret, so that comes second.
  Window.place_caret(field_id(editor), editing.sources.text_in(editor)[..offset])
  await next_draw()
  Window.focus(field_id(editor))
}

pub view Editor() {
  live tidied = if session.outcome is :reviewed(it) {
    rewriting.tidy(it.message)
  } else {
    editing.sources.arabic
  }

  <section
    class="panel editor arabic-editor"
    class.is-broken={session.outcome is :unreadable(_)}
    aria-labelledby="editor-title"
  >
    <header>
      <h2 id="editor-title">"Message"</h2>
      <UndoButtons/>
      <button
        class="small"
        data-tip="Put each branch on its own line"
        disabled={@tidied == editing.sources.arabic}
        on.click={editing.rewrite(@tidied)}
      >
        <Icon name={icons.list_tree}/>
        "Tidy"
      </button>
    </header>
    <SourceField language={:arabic} spans={session.spans}/>
  </section>
}

pub view EnglishEditor() {
  <section
    class="panel editor english-editor"
    class.is-broken={session.outcome is :reviewed(it) and it.english is :refused(_)}
    aria-labelledby="english-title"
  >
    <header>
      <h2 id="english-title">"English"</h2>
      <small class="muted">"optional"</small>
    </header>
    <SourceField language={:english} spans={session.english_spans}/>
  </section>
}

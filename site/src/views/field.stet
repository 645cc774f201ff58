// The field that the source is edited in, with its long lines wrapped.
import extra/code_view { CodeField }
import ../editing
import ../rules/message { Span }
import ../rules/plurals { Language }
import ../rules/source_spans { marked_lines }
import ../undoing { EditKind }

pub table field_id(language: Language) -> Literal {
  :arabic  => "source"
  :english => "english"
}

pub fn has_focus(selector: Str) -> Bool {
  Window.find(selector, "").any(((_, is_focused)) => is_focused)
}

pub fn focused_editor() -> Language? {
  Language.all.first_where(language => has_focus("#{field_id(language)}"))
}

fn kind_of(input_type: Str, replaces_all: Bool) -> EditKind {
  if input_type == "insertFromPaste" { return :paste }
  if not replaces_all { return :typing }
  if input_type.starts_with("delete") { :clearing } else { :typing_over_all }
}

// Stet's code field does the editing, in a textarea whose text is clear. Its own rows are hidden,
// since it leaves out those that are far off and takes each to be one line high. These rows are all
// drawn, so they wrap just as the textarea does.
pub view SourceField(language: Language, spans: [Span]) {
  live source: Text = editing.sources.text_in(language)
  live lines = marked_lines(@source, spans)

  // The code field needs a var of its own to edit, which follows the source.
  var text: Text = @source

  task follow_source {
    restart on @source

    @text = @source
  }

  // Whether all of the text was selected when this edit began.
  var replaces_all = false

  // The browser's own undo knows nothing of what the page writes, and would join old text onto it.
  // So it's refused here, and taken back in `after_edit` if the browser goes ahead anyway.
  fn before_edit(event: TextEvent, shown: Str) {
    if event.input_type.starts_with("history") { event.prevent_default() }
    @replaces_all = not shown.is_empty() and event.selection == (0, shown.size)
  }

  fn after_edit(event: TextEvent) {
    if event.input_type.starts_with("history") {
      @text = @source
      return
    }

    editing.enter(language, @text, kind_of(event.input_type, @replaces_all))
    @replaces_all = false
  }

  <div class="field" translate="no">
    <div class="layers" style.--digits={"{@lines.size}".size}>
      <div class="source-lines" inert>
        for i, line in @lines key i {
          <div class="source-line" data-line={i + 1}>
            for j, stretch in line key j {
              if stretch.is_marked {
                <mark class="marked">{stretch.text}</mark>
              } else {
                "{stretch.text}"
              }
            }
          </div>
        }
      </div>
      <div class="typing">
        <CodeField
          id={field_id(language)}
          aria-label={if language == :arabic { "Message source" } else { "English" }}
          placeholder={
            if language == :arabic {
              "Paste a message here"
            } else {
              "Paste its English to compare"
            }
          }
          value={edit @text}
          on.beforeinput={before_edit(event, value)}
          on.input={after_edit(event)}
        />
      </div>
    </div>
  </div>
}

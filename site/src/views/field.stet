// The field that the source is edited in, with its long lines wrapped.
import extra/code_view { CodeField }
import ../rules/message { Span }
import ../rules/plurals { Language }
import ../rules/source_spans { marked_lines }

pub table field_id(language: Language) -> Literal {
  :arabic  => "source"
  :english => "english"
}

pub fn has_focus(selector: Str) -> Bool {
  Window.find(selector, "").any(((_, is_focused)) => is_focused)
}

// Stet's code field does the editing, in a textarea whose text is clear. Its own rows are hidden,
// since it leaves out those that are far off and takes each to be one line high. These rows are all
// drawn, so they wrap just as the textarea does.
pub view SourceField(language: Language, edit value: Text, spans: [Span], ...textarea) {
  live lines = marked_lines(@value, spans)

  <div class="field" translate="no">
    <div class="layers" style.--digits={"{@lines.size}".size}>
      <div class="source-lines" inert>
        for i, line in @lines key i {
          <div class="source-line" data-line={i + 1}>
            for j, stretch in line key j {
              if stretch.is_marked {
                <mark class="marked">{stretch.text}</mark>
              } else {
                "{stretch.text}"
              }
            }
          </div>
        }
      </div>
      <div class="typing">
        <CodeField
          id={field_id(language)}
          aria-label={if language == :arabic { "Message source" } else { "English" }}
          placeholder={
            if language == :arabic {
              "Paste a message here"
            } else {
              "Paste its English to compare"
            }
          }
          value={edit @value}
          ...
        />
      </div>
    </div>
  </div>
}

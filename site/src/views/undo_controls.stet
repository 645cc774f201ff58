// The Undo and Redo buttons, and the keys and the browser's menu, which do the same except in Try
// it.
import icons { Icon }
import widgets/shortcuts
import ../editing
import ../rules/plurals { Language }
import ../undoing { Direction, erased }
import ./field { field_id, focused_editor, has_focus }

pub view UndoButtons() {
  <button
    class="ghost icon small"
    aria-label="Undo"
    data-tip="Undo"
    disabled={not editing.can_take(:undo)}
    on.click={take_step(:undo)}
  >
    <Icon name={icons.undo_2}/>
  </button>
  <button
    class="ghost icon small"
    aria-label="Redo"
    data-tip="Redo"
    disabled={not editing.can_take(:redo)}
    on.click={take_step(:redo)}
  >
    <Icon name={icons.redo_2}/>
  </button>
}

pub fn hear_key(event: KeyEvent) {
  keys = shortcuts.keys_of(event) else return

  // An Arabic keyboard has ~ for Shift+Z.
  is_redo = keys == "mod+shift+z"
    or (keys == "mod+~" and event.code == "KeyZ")
    or (keys == "mod+y" and event.ctrl)
  if not (is_redo or keys == "mod+z") or is_in_try_it() { return }
  event.prevent_default()
  take_step(if is_redo { :redo } else { :undo })
}

// The menu sends this to the field that was last typed in, wherever the focus is.
pub fn hear_menu(event: TextEvent) {
  if not event.input_type.starts_with("history") or is_in_try_it() { return }
  event.prevent_default()
  take_step(if event.input_type == "historyRedo" { :redo } else { :undo })
}

fn is_in_try_it() -> Bool { has_focus(".trial input") }

fn take_step(direction: Direction) {
  before = editing.sources
  focused = focused_editor()
  editing.take_step(direction, focused)
  if focused is some(editor) {
    follow_change(editor, before.text_in(editor), editing.sources.text_in(editor))
  }
}

// Writing in a field would send its caret to the end, so this sends it to the change.
fn follow_change(editor: Language, before: Str, after: Str) {
  if before == after { return }
  start = after.common_prefix(before).size
  Window.place_caret(field_id(editor), after[..start + erased(after, before).size])
}

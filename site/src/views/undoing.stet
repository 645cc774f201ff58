// Has the keys and the browser's menu do what the Undo and Redo buttons do, except in Try it.
import widgets/shortcuts
import ./editor
import ./field

pub fn hear_key(event: KeyEvent) {
  keys = shortcuts.keys_of(event) else return

  // An Arabic keyboard has ~ for Shift+Z.
  is_redo = keys == "mod+shift+z"
    or (keys == "mod+~" and event.code == "KeyZ")
    or (keys == "mod+y" and event.ctrl)
  if not (is_redo or keys == "mod+z") or is_in_try_it() { return }
  event.prevent_default()
  editor.take_step(if is_redo { :redo } else { :undo })
}

// The menu sends this to the field that was last typed in, wherever the focus is.
pub fn hear_menu(event: TextEvent) {
  if not event.input_type.starts_with("history") or is_in_try_it() { return }
  event.prevent_default()
  editor.take_step(if event.input_type == "historyRedo" { :redo } else { :undo })
}

fn is_in_try_it() -> Bool { field.has_focus(".trial input") }

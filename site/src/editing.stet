// The sources that are in the editors, and each way that they change.
import ./keeping
import ./rules/plurals { Language }
import ./sources { Sources }
import ./undoing { Direction, EditKind, History }

var history = History(keeping.kept())

pub live sources = @history.present

// Every change comes through here, so each can be undone and is offered for keeping.
fn change(editor: Language?, make: fn(edit History)) {
  before = @sources
  make(edit @history)
  keeping.keep_change(before, @sources, editor)
}

// Takes what she has typed or pasted in one editor.
pub fn enter(editor: Language, text: Str, kind: EditKind) {
  change(editor, it => it.add_edit(it.present.with_text(editor, text), kind))
}

pub fn swap_in(after: Sources) { change(none, it => it.swap_in(after)) }

pub fn rewrite(arabic: Str) { swap_in(@sources.with_text(:arabic, arabic)) }

// Swaps in a link's sources, which aren't hers until she changes them.
pub fn receive(linked: Sources) {
  keeping.note_link(linked)
  swap_in(linked)
}

pub fn can_take(direction: Direction) -> Bool { @history.can_take(direction) }

// `editor` is the one that has the focus, if either does.
pub fn take_step(direction: Direction, editor: Language?) {
  change(editor, it => it.take_step(direction))
}

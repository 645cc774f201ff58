// What Undo and Redo give, and what counts as one step. Their buttons, keys and menu are in
// views/undo_controls.stet.
import extra/undo
import ./sources { Sources }

const max_steps = 100

pub type Direction = undo | redo

// A `clearing` deletes a selection that's the whole text, and `typing_over_all` replaces one.
pub type EditKind = paste | clearing | typing_over_all | typing

pub type History {
  pub readonly present: Sources,
  steps: undo.History<Sources>,
  // While she's typing, this is what she began from. Her typing becomes one step when it ends.
  before_typing: Sources? = none,
}

pub fn History.new(present: Sources) -> History {
  History { present, steps: undo.History<Sources>.new(max_steps: max_steps) }
}

pub fn History.can_take(self, direction: Direction) -> Bool {
  match direction {
    :undo => @has_typed() or @steps.can_undo()
    :redo => not @has_typed() and @steps.can_redo()
  }
}

pub fn History.take_step(edit self, direction: Direction) {
  @end_typing()
  match direction {
    :undo => @steps.undo(edit @present)
    :redo => @steps.redo(edit @present)
  }
}

// A paste is a step even if it changes nothing.
pub fn History.add_edit(edit self, after: Sources, kind: EditKind) {
  match kind {
    :paste | :clearing => @add_step(after)
    :typing_over_all | :typing => {
      if kind == :typing_over_all or @breaks_typing(after) { @end_typing() }
      if @before_typing is none { @before_typing = @present }
      @present = after
    }
  }
}

// What the page writes is only a step if it changes something.
pub fn History.swap_in(edit self, after: Sources) {
  if after == @present { @end_typing() } else { @add_step(after) }
}

fn History.add_step(edit self, after: Sources) {
  @end_typing()
  @steps.record(@present)
  @present = after
}

fn History.has_typed(self) -> Bool { @before_typing is some(start) and start != @present }

fn History.end_typing(edit self) {
  if @before_typing.take() is some(start) and start != @present { @steps.record(start) }
}

fn History.breaks_typing(self, after: Sources) -> Bool {
  start = @before_typing else return false
  starts_step(start.arabic, @present.arabic, after.arabic)
    or starts_step(start.english, @present.english, after.english)
}

// Typing that erases more than a character starts a new step, so that Undo can bring that back. So
// does typing in the editor that this step hasn't touched.
fn starts_step(at_start: Str, before: Str, after: Str) -> Bool {
  erased(before, after).char_count() > 1 or (before == at_start and after != before)
}

// The part of `before` that's between the start and the end which `after` shares.
pub fn erased(before: Str, after: Str) -> Str {
  start = before.common_prefix(after).size
  rest = before[start..]
  rest[..rest.size - rest.common_suffix(after[start..]).size]
}

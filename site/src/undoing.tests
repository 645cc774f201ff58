// What Undo and Redo give, and what counts as one step.
import random
import test_tabs { BrowserTab, open_tab }
import ./browsing { clear, english_field, open_both, open_with, paste_over, pick, sources_in }
import ./examples
import ./rules/fixtures { countless, files_in_folder, two_forms, two_forms_in_english }

with test_tabs

const source = "Message source"

fn after_clicking(tab: BrowserTab, button: Str) -> Text {
  tab.click(button)
  tab.value(source)
}

test "Undo never loses what was typed" {
  tab = open_tab("/")
  first = tab.value(source)
  expect tab.is_disabled("Undo")
  tab.type(source, "mine")
  tab.click("Undo")
  expect tab.value(source) == first
  tab.click("Redo")
  expect tab.value(source) == "mine"
}

test "Undo brings back a message that was pasted over" {
  tab = open_with("corrected")
  tab.press_in(source, "ctrl+a")
  tab.paste(source, "next")
  expect tab.value(source) == "next"
  tab.click("Undo")
  expect tab.value(source) == "corrected"
}

test "typing and correcting a letter are one step" {
  tab = open_with("first")
  tab.type(source, "كتاب")
  tab.press("backspace")
  for letter in ["ب", "ا", "ن"] { tab.press(letter) }
  expect tab.value(source) == "كتابان"
  tab.click("Undo")
  expect tab.value(source) == "first"
}

test "what an edit erases is found between the parts that stay" {
  expect erased("كتاب واحد", "كتب واحد") == "ا" and erased("aaa", "a") == "aa"
  expect erased("ab", "axb") == "" and erased("one book", "two book") == "one"
}

test "Undo takes back the typing in one editor at a time" {
  tab = open_both("كتاب", "a book")
  tab.type(english_field, "two pens")
  tab.click("Undo")
  expect sources_in(tab) == ("كتاب", "a book")
  tab.click("Undo")
  expect sources_in(tab) == ("كتاب", "")
  tab.click("Redo")
  expect sources_in(tab) == ("كتاب", "a book")
}

test "Undo brings back a message that its correction was pasted over" {
  corrected = `{n, plural, one {ملف} few {# ملفات} other {# ملف}}`
  tab = open_tab("/")
  paste_over(tab, source, two_forms)
  paste_over(tab, source, corrected)
  expect after_clicking(tab, "Undo") == two_forms
  expect after_clicking(tab, "Undo") == examples.all[0].sources.arabic
  tab.click("Redo")
  expect after_clicking(tab, "Redo") == corrected
}

test "a paste is a step, even if it changes one letter or brings back an earlier text" {
  tab = open_tab("/")
  for text in ["وصل الملف", "وصل الملك"] { paste_over(tab, source, text) }
  expect after_clicking(tab, "Undo") == "وصل الملف"
  for text in ["رسالة أولى", "نص آخر", "رسالة أولى"] { paste_over(tab, source, text) }
  expect after_clicking(tab, "Undo") == "نص آخر"
  expect after_clicking(tab, "Undo") == "رسالة أولى"
}

test "Undo brings back what was pasted and then cleared, or erased a letter at a time" {
  set_time_limit(120s)
  tab = open_tab("/")
  paste_over(tab, source, two_forms)
  tab.paste(english_field, two_forms_in_english)
  clear(tab, english_field)
  tab.click("Undo")
  expect sources_in(tab) == (two_forms, two_forms_in_english)
  tab.click("Undo")
  expect sources_in(tab) == (two_forms, "")

  clear(tab, source)
  tab.reload()
  tab.paste(source, two_forms)
  clear(tab, source)
  expect after_clicking(tab, "Undo") == two_forms

  paste_over(tab, source, "وصل الملف")
  for _ in 0..9 { tab.press("backspace") }
  expect tab.value(source) == ""
  expect after_clicking(tab, "Undo") == "وصل الملف"
  expect after_clicking(tab, "Undo") == two_forms
}

test "Tidy can be undone and redone" {
  tab = open_with(two_forms)
  tidied = after_clicking(tab, "Tidy")
  expect tidied != two_forms and after_clicking(tab, "Undo") == two_forms
  expect after_clicking(tab, "Redo") == tidied and tab.is_disabled("Redo")
}

test "Undo brings back the message that a link replaced, and a reload then has it" {
  tab = open_with("hers")
  tab.visit("/#message=theirs")
  expect tab.value(source) == "theirs" and after_clicking(tab, "Undo") == "hers"
  tab.reload()
  expect tab.value(source) == "hers"
}

test "Undo brings back both sources, which an example replaced after a reload" {
  tab = open_both(countless, files_in_folder)
  tab.reload()
  pick(tab, "Trial period")
  expect sources_in(tab).1 == ""
  tab.click("Undo")
  expect sources_in(tab) == (countless, files_in_folder)
}

test "Undo goes back 100 steps" {
  set_time_limit(120s)
  tab = open_tab("/")
  clear(tab, source)
  for _ in 0..102 { tab.paste(source, "x") }
  for _ in 0..100 { tab.click("Undo") }
  expect tab.value(source) == "xx" and tab.is_disabled("Undo")
}

fn after_pressing(tab: BrowserTab, key: Str) -> Text {
  tab.press(key)
  tab.value(source)
}

test "typing over a word is one step, and typing after Undo leaves nothing to redo" {
  set_time_limit(120s)
  tab = open_tab("/")
  paste_over(tab, source, "وصل الملف")
  for _ in 0..5 { tab.press("shift+left") }
  for letter in "الكتاب".chars { tab.press("{letter}") }
  expect tab.value(source) == "وصل الكتاب"
  expect after_pressing(tab, "ctrl+z") == "وصل الملف" and tab.is_enabled("Redo")

  tab.press("ctrl+end")
  expect after_pressing(tab, "x") == "وصل الملفx" and tab.is_disabled("Redo")
  expect after_pressing(tab, "ctrl+y") == "وصل الملفx"
  expect after_pressing(tab, "ctrl+z") == "وصل الملف"
}

test "Ctrl+Z takes back an Add, a Tidy or some typing, and Ctrl+Shift+Z redoes it" {
  set_time_limit(120s)
  tab = open_tab("/")
  paste_over(tab, source, two_forms)
  six_forms = after_clicking(tab, "Add zero, two, few and many")
  expect six_forms != two_forms and after_pressing(tab, "ctrl+z") == two_forms
  expect after_pressing(tab, "ctrl+shift+z") == six_forms
  tab.press("ctrl+z")
  tab.reload()
  expect tab.value(source) == two_forms

  expect after_clicking(tab, "Tidy") != two_forms and after_pressing(tab, "ctrl+z") == two_forms
  tab.press_in(source, "ctrl+end")
  expect after_pressing(tab, "x") == two_forms + "x" and after_pressing(tab, "ctrl+z") == two_forms
}

test "Ctrl+Z takes back an example, and a reload then has her own sources" {
  tab = open_tab("/")
  paste_over(tab, source, two_forms)
  tab.paste(english_field, two_forms_in_english)
  pick(tab, "Orders")
  tab.press("ctrl+z")
  expect sources_in(tab) == (two_forms, two_forms_in_english)
  tab.reload()
  expect sources_in(tab) == (two_forms, two_forms_in_english)
}

test "in a field of Try it, the keys undo that field and leave both sources alone" {
  set_time_limit(120s)
  (field, typed, before) = each(("name", "ليلى", ""), ("count", "7", "103"))
  tab = open_tab("/")
  paste_over(tab, source, two_forms)
  tab.paste(english_field, two_forms_in_english)
  pick(tab, "Shared photos")
  tab.type(field, typed)
  for (key, left) in [("ctrl+z", before), ("ctrl+shift+z", typed)] {
    for _ in 0..10 { tab.press(key) }
    expect sources_in(tab) == (examples.all[0].sources.arabic, "")
    expect tab.value(field) == left and tab.is_focused(field)
  }
}

test "Ctrl+Z doesn't join an earlier number onto one that was clicked in the strip" {
  tab = open_tab("/")
  clear(tab, "count")
  tab.press("5")
  tab.click("11: many")
  tab.press_in("count", "ctrl+z")
  expect tab.value("count") == "11"
}

type Both = (Text, Text)

type Doing =
  | paste_over
  | paste_at_end
  | clear
  | cut_all
  | type_letter
  | erase_letter
  | type_letter_over
  | type_message_over
  | follow_link
  | pick_example

// They're alike and they recur, so a step can't be told by comparing texts.
const texts: List<Text> = ["ع", "عب", "عبد", `{n,plural,other{عب}}`]

// `held` has all that the editors have held. `steps` has the sources before and after each doing
// that must be a step of its own, and `typed_over` has those that a new message was typed over.
data Past { held: Set<Both>, steps: List<(Both, Both)> = [], typed_over: List<Both> = [] }

fn Past.do_something(edit self, tab: BrowserTab, turn: Int, edit rng: random.Rng) {
  before = sources_in(tab)
  field = if rng.below(2) == 0 { source } else { english_field }
  was_empty = tab.value(field).is_empty()
  text = texts[rng.below(texts.size)]
  doing = Doing.all[rng.below(Doing.all.size)]
  at_end = doing is :paste_at_end | :type_letter | :erase_letter
  tab.press_in(field, if at_end { "ctrl+end" } else { "ctrl+a" })
  match doing {
    :paste_over | :paste_at_end => tab.paste(field, text)
    :clear | :erase_letter => tab.press("backspace")
    :cut_all => tab.press("ctrl+x")
    :type_letter | :type_letter_over => tab.press("x")
    :type_message_over => tab.type(field, "{turn} رسالة {turn}")
    :follow_link => tab.visit("/#message={text.percent_encode()}")
    :pick_example => pick(tab, "Book basket")
  }

  after = sources_in(tab)
  @held.add(after)
  match doing {
    :paste_over | :paste_at_end => @steps.push((before, after))
    :clear | :cut_all | :follow_link | :pick_example => if after != before {
      @steps.push((before, after))
    }
    :type_message_over => if not was_empty { @typed_over.push(before) }
    :type_letter | :erase_letter | :type_letter_over => {}
  }
}

// The sources that are there, and then those that each click on the button gives.
fn trail_of(tab: BrowserTab, button: Str) -> List<Both> {
  var trail: List<Both> = [sources_in(tab)]
  while tab.is_enabled(button) {
    tab.click(button)
    trail.push(sources_in(tab))
  }

  trail
}

test "whatever she does, Undo goes back through every step and all that was swept away, and Redo returns" {
  set_time_limit(120s)
  var rng = random.new(u32(each(0..8)))
  tab = open_tab("/")
  var past = Past { held: Set.of([sources_in(tab)]) }
  for turn in 0..20 { past.do_something(tab, turn, edit rng) }

  trail = trail_of(tab, "Undo")
  expect trail.all(it => past.held.has(it))
  for at in 1..trail.size {
    if past.steps.last() == (trail[at], trail[at - 1]) { _ = past.steps.pop() }
    if past.typed_over.last() == trail[at] { _ = past.typed_over.pop() }
  }

  expect past.steps == [] and past.typed_over == []
  expect trail_of(tab, "Redo") == trail.reversed()
}

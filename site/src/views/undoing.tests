// What Undo and Redo give, and what counts as one step.
import test_tabs { BrowserTab, open_tab }
import ../examples
import ../helpers { clear, english_field, pair_in, paste_over, two_forms, two_forms_in_english }

with test_tabs

const source = "Message source"

fn after_clicking(tab: BrowserTab, button: Str) -> Text {
  tab.click(button)
  tab.value(source)
}

test "Undo brings back a message that its correction was pasted over" {
  corrected = `{n, plural, one {ملف} few {# ملفات} other {# ملف}}`
  tab = open_tab("/")
  paste_over(tab, source, two_forms)
  paste_over(tab, source, corrected)
  expect after_clicking(tab, "Undo") == two_forms
  expect after_clicking(tab, "Undo") == examples.all[0].sources.arabic
  tab.click("Redo")
  expect after_clicking(tab, "Redo") == corrected
}

test "a paste is a step, even if it changes one letter or brings back an earlier text" {
  tab = open_tab("/")
  for text in ["وصل الملف", "وصل الملك"] { paste_over(tab, source, text) }
  expect after_clicking(tab, "Undo") == "وصل الملف"
  for text in ["رسالة أولى", "نص آخر", "رسالة أولى"] { paste_over(tab, source, text) }
  expect after_clicking(tab, "Undo") == "نص آخر"
  expect after_clicking(tab, "Undo") == "رسالة أولى"
}

test "Undo brings back what was pasted and then cleared, or erased a letter at a time" {
  set_time_limit(120s)
  tab = open_tab("/")
  paste_over(tab, source, two_forms)
  tab.paste(english_field, two_forms_in_english)
  clear(tab, english_field)
  tab.click("Undo")
  expect pair_in(tab) == (two_forms, two_forms_in_english)
  tab.click("Undo")
  expect pair_in(tab) == (two_forms, "")

  clear(tab, source)
  tab.reload()
  tab.paste(source, two_forms)
  clear(tab, source)
  expect after_clicking(tab, "Undo") == two_forms

  paste_over(tab, source, "وصل الملف")
  for _ in 0..9 { tab.press("backspace") }
  expect tab.value(source) == ""
  expect after_clicking(tab, "Undo") == "وصل الملف"
  expect after_clicking(tab, "Undo") == two_forms
}

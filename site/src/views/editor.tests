import test_tabs { css, open_tab }
import ../helpers { open_with }

with test_tabs

test "Tidy lays out a pasted line, and can be undone and redone" {
  pasted = `{n, plural, one {a} other {#}}`
  laid_out = "\{n, plural,\n  one \{a}\n  other \{#}\n}"
  tab = open_with(pasted)
  tab.click("Tidy")
  expect tab.value("Message source") == laid_out and tab.is_disabled("Tidy")
  tab.click("Undo")
  expect tab.value("Message source") == pasted
  tab.click("Redo")
  expect tab.value("Message source") == laid_out and tab.is_disabled("Redo")
}

test "Undo never loses what was typed" {
  tab = open_tab("/")
  first = tab.value("Message source")
  expect tab.is_disabled("Undo")
  tab.type("Message source", "mine")
  tab.click("Undo")
  expect tab.value("Message source") == first
  tab.click("Redo")
  expect tab.value("Message source") == "mine"
}

test "a form that's added stays flagged until it's reworded" {
  tab = open_with(`{n, plural, zero {#a} one {#b} two {#c} many {#d} other {#e}}`)
  tab.click("Add few")
  expect tab.value("Message source")
    == `{n, plural, zero {#a} one {#b} two {#c} few {#e} many {#d} other {#e}}`
  expect tab.texts(css(".finding h3")) == ["Same as other: few in n"]
  expect tab.texts(css(".line:has(.tag) .wording")) == ["3e"]

  tab.type("Message source", tab.value("Message source").replace(`few {#e}`, `few {#f}`))
  expect tab.texts(css("#report-title")) == ["Nothing to fix"] and tab.count(css(".finding")) == 0
}

test "Undo brings back a message that was pasted over" {
  tab = open_with("corrected")
  tab.press_in("Message source", "ctrl+a")
  tab.paste("Message source", "next")
  expect tab.value("Message source") == "next"
  tab.click("Undo")
  expect tab.value("Message source") == "corrected"
}

test "typing and correcting a letter are one step" {
  tab = open_with("first")
  tab.type("Message source", "كتاب")
  tab.press("backspace")
  tab.paste("Message source", "بان")
  expect tab.value("Message source") == "كتابان"
  tab.click("Undo")
  expect tab.value("Message source") == "first"
}

test "what an edit erases is found between the parts that stay" {
  expect erased("كتاب واحد", "كتب واحد") == "ا" and erased("aaa", "a") == "aa"
  expect erased("ab", "axb") == "" and erased("one book", "two book") == "one"
}

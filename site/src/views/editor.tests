import test_tabs { css, open_tab }
import ../browsing { english_field, open_both, open_with, sources_in }
import ../rules/fixtures { you_and_others }

with test_tabs

test "Tidy lays out a pasted line, and can be undone and redone" {
  pasted = `{n, plural, one {a} other {#}}`
  laid_out = "\{n, plural,\n  one \{a}\n  other \{#}\n}"
  tab = open_with(pasted)
  tab.click("Tidy")
  expect tab.value("Message source") == laid_out and tab.is_disabled("Tidy")
  tab.click("Undo")
  expect tab.value("Message source") == pasted
  tab.click("Redo")
  expect tab.value("Message source") == laid_out and tab.is_disabled("Redo")
}

test "Undo never loses what was typed" {
  tab = open_tab("/")
  first = tab.value("Message source")
  expect tab.is_disabled("Undo")
  tab.type("Message source", "mine")
  tab.click("Undo")
  expect tab.value("Message source") == first
  tab.click("Redo")
  expect tab.value("Message source") == "mine"
}

test "a form that's added stays flagged until it's reworded" {
  tab = open_with(`{n, plural, zero {#a} one {#b} two {#c} many {#d} other {#e}}`)
  tab.click("Add few")
  expect tab.value("Message source")
    == `{n, plural, zero {#a} one {#b} two {#c} few {#e} many {#d} other {#e}}`
  expect tab.texts(css(".finding h3")) == ["Same as other: few in n"]
  expect tab.texts(css(".line:has(.tag) .wording")) == ["3e"]

  tab.type("Message source", tab.value("Message source").replace(`few {#e}`, `few {#f}`))
  expect tab.texts(css("#report-title")) == ["Nothing to fix"] and tab.count(css(".finding")) == 0
}

test "Undo brings back a message that was pasted over" {
  tab = open_with("corrected")
  tab.press_in("Message source", "ctrl+a")
  tab.paste("Message source", "next")
  expect tab.value("Message source") == "next"
  tab.click("Undo")
  expect tab.value("Message source") == "corrected"
}

test "typing and correcting a letter are one step" {
  tab = open_with("first")
  tab.type("Message source", "كتاب")
  tab.press("backspace")
  for letter in ["ب", "ا", "ن"] { tab.press(letter) }
  expect tab.value("Message source") == "كتابان"
  tab.click("Undo")
  expect tab.value("Message source") == "first"
}

test "a long line is wrapped on the screen, and stays one line of the message" {
  set_time_limit(120s)
  for width in [1280, 390] {
    tab = open_with("")
    tab.resize(width, 800)
    tab.paste("Message source", you_and_others)
    expect not tab.overflows_horizontally(css("html, .field, .source-line, #source"))
    expect tab.texts(css(".arabic-editor .source-line")) == [you_and_others]
    expect tab.attribute(css(".arabic-editor .source-line"), "data-line") == "1"
    expect tab.value("n") == "103" and tab.texts(css(".marked")) == [`other {أنت و# شخص}`]

    (field, mark) =
      (tab.bounding_box(css(".arabic-editor .field")), tab.bounding_box(css(".marked")))
    expect field.x < mark.x and mark.x + mark.width < field.x + field.width
    expect field.y + 40.0 < mark.y and mark.y + mark.height < field.y + field.height

    tab.click("Copy link")
    expect (tab.copied() else "").ends_with("#message={you_and_others.percent_encode()}")
    tab.close()
  }
}

test "Tab indents a line, and Enter keeps the indent" {
  tab = open_with("")
  tab.resize(1280, 800)
  tab.press_in("Message source", "tab")
  for key in ["a", "enter", "b"] { tab.press(key) }
  expect tab.value("Message source") == "  a\n  b"
    and tab.count(css(".arabic-editor .source-line")) == 2
}

test "Undo takes back the typing in one editor at a time" {
  tab = open_both("كتاب", "a book")
  tab.type(english_field, "two pens")
  tab.click("Undo")
  expect sources_in(tab) == ("كتاب", "a book")
  tab.click("Undo")
  expect sources_in(tab) == ("كتاب", "")
  tab.click("Redo")
  expect sources_in(tab) == ("كتاب", "a book")
}

import test_tabs { css }
import ../browsing { open_with }
import ../rules/fixtures { you_and_others }

with test_tabs

test "Tidy lays out a pasted line, and then has nothing to do" {
  tab = open_with(`{n, plural, one {a} other {#}}`)
  tab.click("Tidy")
  expect tab.value("Message source") == "\{n, plural,\n  one \{a}\n  other \{#}\n}"
  expect tab.is_disabled("Tidy")
}

test "the editor marks the branches that the sentence is made of, or else the mistake" {
  tab = open_with(`{g, select, female {{n, plural, one {a} other {# b}}} other {c}}`)
  marked = css(".editor [class*=mark]")
  expect tab.texts(marked) == ["female", `other {# b}`]
  tab.click("1: one")
  expect tab.texts(marked) == ["female", `one {a}`]
  tab.type("Message source", `{n, plurl, other {x}}`)
  expect tab.texts(marked) == ["plurl"]
}

test "a long line is wrapped on the screen, and stays one line of the message" {
  set_time_limit(120s)
  for width in [1280, 390] {
    tab = open_with("")
    tab.resize(width, 800)
    tab.paste("Message source", you_and_others)
    expect not tab.overflows_horizontally(css("html, .field, .source-line, #source"))
    expect tab.texts(css(".arabic-editor .source-line")) == [you_and_others]
    expect tab.attribute(css(".arabic-editor .source-line"), "data-line") == "1"
    expect tab.value("n") == "103" and tab.texts(css(".marked")) == [`other {أنت و# شخص}`]

    (field, mark) =
      (tab.bounding_box(css(".arabic-editor .field")), tab.bounding_box(css(".marked")))
    expect field.x < mark.x and mark.x + mark.width < field.x + field.width
    expect field.y + 40.0 < mark.y and mark.y + mark.height < field.y + field.height

    tab.click("Copy link")
    expect (tab.copied() else "").ends_with("#message={you_and_others.percent_encode()}")
    tab.close()
  }
}

test "Tab indents a line, and Enter keeps the indent" {
  tab = open_with("")
  tab.resize(1280, 800)
  tab.press_in("Message source", "tab")
  for key in ["a", "enter", "b"] { tab.press(key) }
  expect tab.value("Message source") == "  a\n  b"
    and tab.count(css(".arabic-editor .source-line")) == 2
}

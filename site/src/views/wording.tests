import test_tabs { css }
import ../browsing { open_with }

with test_tabs

test "the sentences can have Arabic-Indic digits, and the choice is kept" {
  tab = open_with(`{n, plural, other {#}}`)
  tab.click("Arabic-Indic digits")
  tab.reload()
  expect tab.texts(css(".wording")) == ["١٠٣", "٠", "١", "٢", "٣", "١١", "١٠٠"]
  tab.click("Western digits")
  expect tab.texts(css(".sentence")) == ["103"]
}

test "tags are drawn whole and in reading order, beside a Latin word too" {
  set_time_limit(120s)
  name = each(`{name}`, "Google")
  tab = open_with("")
  tab.resize(1280, 900)
  tab.paste("Message source", "\{n, plural, other \{أضافت <b>{name}</b> # صورة}}")
  tab.type("n", "100")
  expect tab.texts(css(".sentence")) == ["أضافت <b>{name}</b> 100 صورة"]
  expect tab.texts(css(".sentence .markup > [dir=ltr]")) == ["<b>", "</b>"]

  whole = tab.bounding_box(css(".sentence"))
  opening = tab.bounding_box(css(".sentence .markup > bdi", text: "<b>"))
  closing = tab.bounding_box(css(".sentence .markup > bdi", text: "</b>"))
  count = tab.bounding_box(css(".sentence .count"))

  // From the right, there's room for the verb before the first tag, and for the name after it.
  expect opening.x + opening.width + 40.0 < whole.x + whole.width
  expect closing.x + closing.width + 40.0 < opening.x and count.x + count.width < closing.x
}

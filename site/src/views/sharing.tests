import test_tabs { css, open_tab }
import ../browsing { clear, english_field, open_both, open_with, pick, sentence, sources_in }
import ../rules/fixtures { countless, files_in_folder }

with test_tabs

test "her message outlasts a reload, and a look at an example" {
  tab = open_with("رسالتي")
  pick(tab, "Book basket")
  expect sentence(tab) == "في سلّتك 103 كتب"
  tab.reload()
  expect tab.value("Message source") == "رسالتي"
}

test "a link carries a message exactly, and Undo brings back the one it replaced" {
  source = "100% + \{n, plural,\n other \{# & ع %20}}"
  sender = open_with(source)
  sender.click("Copy link")
  expect sender.is_visible("Link copied")
  link = sender.copied() else ""
  expect link.starts_with("http")

  receiver = open_tab("/", browser: "colleague")
  receiver.type("Message source", "hers")
  receiver.visit("/#{link.cut('#').1 else ""}")
  expect receiver.value("Message source") == source
  receiver.click("Undo")
  expect receiver.value("Message source") == "hers"
  receiver.reload()
  expect receiver.value("Message source") == "hers"
}

test "a link opens in a new tab too" { expect sentence(open_tab("/#message=%D8%B9")) == "ع" }

test "the findings can be copied for the translator" {
  tab = open_with(`{n, plural, one {#a} two {#b} many {#c} other {#d}}`)
  tab.click("Copy findings")
  expect tab.copied()
    == "- Missing zero and few in n. They fall back to the wording of other. See: zero; few"
}

test "opening a link leaves the page at its address, so the next link leads there too" {
  tab = open_tab("/index.html?from=mail#message=x")
  expect tab.address() == "/index.html?from=mail"
  tab.click("Copy link")
  expect (tab.copied() else "").ends_with("/index.html?from=mail#message=x")
}

test "reading a colleague's link doesn't replace the message that she left" {
  open_with("hers").close()
  open_tab("/#message=theirs").close()
  expect open_tab("/").value("Message source") == "hers"
}

test "a reload doesn't swap one tab's message for another's" {
  first = open_with("first")
  second = open_with("second")
  first.reload()
  expect first.value("Message source") == "first" and second.value("Message source") == "second"
}

test "a link's message is kept as hers once she changes it, and not for Undo or Redo" {
  tab = open_with("hers")
  tab.visit("/#message=first")
  tab.reload()
  tab.visit("/#message=second")
  tab.click("Undo")
  tab.click("Redo")
  expect open_tab("/").value("Message source") == "hers"
  tab.type("Message source", "second, corrected")
  expect open_tab("/").value("Message source") == "second, corrected"
}

test "both sources come back whole by a reload, a new visit, their link and Undo" {
  set_time_limit(120s)
  both: (Text, Text) = (countless, files_in_folder)
  tab = open_both(both.0, both.1)
  tab.reload()
  expect sources_in(tab) == both and sources_in(open_tab("/")) == both

  tab.click("Copy link")
  link = tab.copied() else ""
  expect sources_in(open_tab("/#{link.cut('#').1 else ""}", browser: "colleague")) == both
  expect sources_in(open_tab("/", browser: "colleague")).1 == ""

  pick(tab, "Trial period")
  expect sources_in(tab).1 == ""
  tab.click("Undo")
  expect sources_in(tab) == both

  tab.visit("/#message=%D8%B9")
  expect sources_in(tab) == ("ع", "")
}

test "a message that was saved before there was any English opens with none" {
  tab = open_both("جديد", "new")
  tab.store(:local, "message", `"قديم"`)
  expect sources_in(open_tab("/")) == ("قديم", "")
}

test "English that's cleared from an example stays cleared" {
  tab = open_tab("/")
  tab.paste(english_field, "photos")
  tab.type(english_field, "")
  tab.reload()
  expect sources_in(tab).1 == "" and sources_in(open_tab("/")).1 == ""
}

test "English that Ctrl+Z takes back from an example stays cleared too" {
  tab = open_tab("/")
  tab.paste(english_field, "photos")
  tab.press("ctrl+z")
  tab.reload()
  expect sources_in(tab).1 == "" and sources_in(open_tab("/")).1 == ""
}

test "a link with English that was cut short says so, and replaces nothing" {
  tab = open_both("ع", "e")
  tab.visit("/#pair=%7B%22arabic%22%3A%22x")
  expect tab.is_visible("This link can't be read. It may have been cut short.")
  expect sources_in(tab) == ("ع", "e")
}

test "a link needs some text in either editor, and Copy findings needs a finding" {
  tab = open_tab("/")
  clear(tab, "Message source")
  expect tab.is_disabled("Copy link")
  tab.paste(english_field, "Hello")
  expect tab.is_enabled("Copy link") and tab.is_visible("Paste a message to unfold it")

  clear(tab, english_field)
  tab.paste("Message source", "مرحبًا")
  expect tab.is_disabled("Copy findings")
}

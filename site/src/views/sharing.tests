import test_tabs { open_tab }
import ../helpers { open_with, sentence }

with test_tabs

test "her message outlasts a reload, and a look at an example" {
  tab = open_with("رسالتي")
  tab.click("Examples")
  tab.click("Book basket")
  expect sentence(tab) == "في سلّتك 103 كتب"
  tab.reload()
  expect tab.value("Message source") == "رسالتي"
}

test "a link carries a message exactly, and Undo brings back the one it replaced" {
  source = "100% + \{n, plural,\n other \{# & ع %20}}"
  sender = open_with(source)
  sender.click("Copy link")
  expect sender.is_visible("Link copied")
  link = sender.copied() else ""
  expect link.starts_with("http")

  receiver = open_tab("/", browser: "colleague")
  receiver.type("Message source", "hers")
  receiver.visit("/#{link.cut('#').1 else ""}")
  expect receiver.value("Message source") == source
  receiver.click("Undo")
  expect receiver.value("Message source") == "hers"
  receiver.reload()
  expect receiver.value("Message source") == "hers"
}

test "a link opens in a new tab too" { expect sentence(open_tab("/#message=%D8%B9")) == "ع" }

test "the findings can be copied for the translator" {
  tab = open_with(`{n, plural, one {#a} two {#b} many {#c} other {#d}}`)
  tab.click("Copy findings")
  expect tab.copied()
    == "- Missing zero and few in n. They fall back to the wording of other. See: zero; few"
}

test "opening a link leaves the page at its address, so the next link leads there too" {
  tab = open_tab("/index.html?from=mail#message=x")
  expect tab.address() == "/index.html?from=mail"
  tab.click("Copy link")
  expect (tab.copied() else "").ends_with("/index.html?from=mail#message=x")
}

test "reading a colleague's link doesn't replace the message that she left" {
  open_with("hers").close()
  open_tab("/#message=theirs").close()
  expect open_tab("/").value("Message source") == "hers"
}

test "a reload doesn't swap one tab's message for another's" {
  first = open_with("first")
  second = open_with("second")
  first.reload()
  expect first.value("Message source") == "first" and second.value("Message source") == "second"
}

test "a link's message is kept as hers once she changes it, and not for Undo or Redo" {
  tab = open_with("hers")
  tab.visit("/#message=first")
  tab.reload()
  tab.visit("/#message=second")
  tab.click("Undo")
  tab.click("Redo")
  expect open_tab("/").value("Message source") == "hers"
  tab.type("Message source", "second, corrected")
  expect open_tab("/").value("Message source") == "second, corrected"
}

import test_tabs { BrowserTab, open_tab }
import ../browsing { clear, english_field, open_both, open_with, sentence, sources_in }
import ../rules/fixtures { countless, files_in_folder }

with test_tabs

// The part of the link that Copy link gives, from its # on.
fn copied_fragment(tab: BrowserTab) -> Text {
  tab.click("Copy link")
  link = tab.copied() else ""
  expect tab.is_visible("Link copied") and link.starts_with("http")
  "#{link.cut('#').1 else ""}"
}

test "a link carries a message exactly" {
  source = "100% + \{n, plural,\n other \{# & ع %20}}"
  fragment = copied_fragment(open_with(source))
  receiver = open_tab("/", browser: "colleague")
  receiver.type("Message source", "hers")
  receiver.visit("/{fragment}")
  expect receiver.value("Message source") == source
}

test "a link carries the English too, and one that has none clears it" {
  set_time_limit(120s)
  tab = open_both(countless, files_in_folder)
  receiver = open_tab("/{copied_fragment(tab)}", browser: "colleague")
  expect sources_in(receiver) == (countless, files_in_folder)
  expect sources_in(open_tab("/", browser: "colleague")).1 == ""

  tab.visit("/#message=%D8%B9")
  expect sources_in(tab) == ("ع", "")
}

test "a link opens in a new tab too" { expect sentence(open_tab("/#message=%D8%B9")) == "ع" }

test "opening a link leaves the page at its address, so the next link leads there too" {
  tab = open_tab("/index.html?from=mail#message=x")
  expect tab.address() == "/index.html?from=mail"
  tab.click("Copy link")
  expect (tab.copied() else "").ends_with("/index.html?from=mail#message=x")
}

test "a link with English that was cut short says so, and replaces nothing" {
  tab = open_both("ع", "e")
  tab.visit("/#pair=%7B%22arabic%22%3A%22x")
  expect tab.is_visible("This link can't be read. It may have been cut short.")
  expect sources_in(tab) == ("ع", "e")
}

test "a link needs some text in either editor, and Copy findings needs a finding" {
  tab = open_tab("/")
  clear(tab, "Message source")
  expect tab.is_disabled("Copy link")
  tab.paste(english_field, "Hello")
  expect tab.is_enabled("Copy link") and tab.is_visible("Paste a message to unfold it")

  clear(tab, english_field)
  tab.paste("Message source", "مرحبًا")
  expect tab.is_disabled("Copy findings")
}

test "the findings can be copied for the translator" {
  tab = open_with(`{n, plural, one {#a} two {#b} many {#c} other {#d}}`)
  tab.click("Copy findings")
  expect tab.copied()
    == "- Missing zero and few in n. They fall back to the wording of other. See: zero; few"
}

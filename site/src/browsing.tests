// What the page tests do and read in a tab.
import test_tabs { BrowserTab, css, open_tab, role }

pub fn open_with(source: Str) -> BrowserTab {
  tab = open_tab("/")
  tab.type("Message source", source)
  tab
}

pub fn open_both(arabic: Str, english: Str) -> BrowserTab {
  tab = open_with("")
  tab.paste("Message source", arabic)
  tab.paste(english_field, english)
  tab
}

pub fn paste_over(tab: BrowserTab, field: Str, text: Str) {
  tab.press_in(field, "ctrl+a")
  tab.paste(field, text)
}

pub fn clear(tab: BrowserTab, field: Str) {
  tab.press_in(field, "ctrl+a")
  tab.press("backspace")
}

pub fn pick(tab: BrowserTab, example: Str) {
  tab.click("Examples")
  tab.click(example)
}

pub const english_field = role(:field, "English")

pub fn sources_in(tab: BrowserTab) -> (Text, Text) {
  (tab.value("Message source"), tab.value(english_field))
}

pub fn sentence(tab: BrowserTab) -> Text { tab.texts(css(".sentence")).join("|") }

pub fn selected_sentence(tab: BrowserTab) -> Text {
  tab.texts(css("[role=treeitem][aria-current=true] .wording")).join("|")
}

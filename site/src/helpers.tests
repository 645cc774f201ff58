import test_tabs { BrowserTab, open_tab }

pub fn open_with(source: Str) -> BrowserTab {
  tab = open_tab("/")
  tab.type("Message source", source)
  tab
}

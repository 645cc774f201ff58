import test_tabs { BrowserTab, css, open_tab }

pub fn open_with(source: Str) -> BrowserTab {
  tab = open_tab("/")
  tab.type("Message source", source)
  tab
}

pub fn sentence(tab: BrowserTab) -> Text { tab.texts(css(".sentence")).join("|") }

pub fn selected_sentence(tab: BrowserTab) -> Text {
  tab.texts(css("[role=treeitem][aria-current=true] .wording")).join("|")
}

pub const nested = `
  {g, select,
    female {She has {n, plural, =0 {none} zero {nil} one {one} many {# many} other {# other}}}
    other {They have {n, plural, few {# few} other {# other}}}
  }
  `

// It has an offset and no =0, so 0 counts below zero.
pub const you_and_others = `{n, plural, offset:1 =1 {أنت فقط} one {أنت و# آخر} two {أنت وشخصان} few {أنت و# أشخاص} many {أنت و# شخصًا} other {أنت و# شخص}}`

pub const files = `{n, plural, zero {لا ملفات} one {ملف واحد} two {ملفان} few {# ملفات} many {# ملفًا} other {# ملف}}`

// A select that has this many ways out, one of which is its other.
pub fn select_with(variable: Str, ways: Size) -> Text {
  "\{{variable}, select, {List.filled_by(ways - 1, i => "w{i} \{}").join(" ")} other \{}}"
}

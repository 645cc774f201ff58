import test_tabs { css, open_tab, role }
import ../browsing { open_with, paste_over, sentence }
import ../rules/drafts
import ../rules/fixtures { nested, two_forms }
import ../rules/plain

with test_tabs

fn numbers(tab: test_tabs.BrowserTab, filter: Str) -> List<Int> {
  tab.texts(css(".cell{filter} > span")).filter_map(text => text.to_int())
}

fn from_to(first: Int, last: Int) -> List<Int> { List.filled_by(last - first + 1, i => first + i) }

test "the strip colors each number by its branch, and stripes those that fall back" {
  tab = open_with(nested)
  few = from_to(3, 10) + from_to(103, 110)
  expect numbers(tab, "") == from_to(0, 119)
  expect numbers(tab, "[data-tone=exact]") == [0]
  expect numbers(tab, "[data-tone=few]") == few
  expect numbers(tab, "[data-tone=many]") == from_to(11, 99) + from_to(111, 119)
  expect numbers(tab, "[data-tone=other]") == [100, 101, 102]
  expect numbers(tab, "[data-standing=falls_back]") == [2] + few
  expect tab.texts(css(".cell small"))
    == ["=0", "one", "two", "few", "many", "other", "few", "many"]

  tab.click("anything else")
  expect numbers(tab, "[data-standing=direct]") == from_to(3, 10) + from_to(100, 110)
}

test "a click or an arrow key tries a number" {
  tab = open_with(nested)
  tab.resize(1280, 800)
  tab.click("111: many")
  expect sentence(tab) == "She has 111 many" and tab.value("n") == "111"
  tab.press("left")
  expect tab.is_focused(role(:radio, "110: few → other"))
  tab.press("down")
  expect tab.is_focused(role(:radio, "130: many")) and numbers(tab, "") == from_to(100, 219)
  tab.click("Previous hundred")
  tab.click("0: =0")
  tab.press("left")
  expect sentence(tab) == "She has none"
}

test "turning a page keeps the number's ending" {
  set_time_limit(120s)
  tab = open_with(nested)
  expect tab.is_disabled("Previous hundred")
  tab.click("Next hundred")
  expect sentence(tab) == "She has 203 other" and tab.texts(css(".range")) == ["n 100–219"]
  tab.type("n", "1000011")
  expect tab.texts(css(".cell[aria-checked=true] > span")) == ["…011"]
  tab.type("n", "999999999999999")
  expect tab.is_disabled("Next hundred")
}

test "with two counts, the strip follows the field that was used last" {
  tab = open_with(`{a, plural, =5 {x} other {#}} {b, plural, =6 {y} other {#}}`)
  tab.click("5: =5")
  tab.focus("b")
  expect numbers(tab, "[data-tone=exact]") == [6]
  tab.click("7: few → other")
  expect sentence(tab) == "x 7"
}

test "a sentence that doesn't count says so, and a message with no plural has no strip" {
  tab = open_with(`{g, select, female {x} other {{n, plural, other {#}}}}`)
  expect tab.is_visible("3: not counted")
  tab.type("Message source", `{g, select, other {x}}`)
  expect tab.count(css(".cell")) == 0
}

test "a cell's label and tooltip name every step, so a later one can't hide a fallback" {
  tab = open_with(`{n, plural, many {a} other {b}} {n, plural, few {c} other {d}}`)
  expect tab.attribute(role(:radio, "103: few → other, few"), "data-tip") == "103: few → other, few"
  expect tab.attribute(role(:radio, "111: many, many → other"), "data-tip")
    == "111: many, many → other"
  expect numbers(tab, "[data-standing=direct]") == [100, 101, 102]
}

test "every cell of a generated message is labeled and striped as the plain model says" {
  set_time_limit(120s)
  for draft in plain.tangled(8) {
    tab = open_with("")
    tab.paste("Message source", drafts.write(draft))
    var values = plain.trials(draft)[0].values
    for _, edit value in values {
      if value is :number(_) { value = :number(103) }
    }

    variable = plain.forks_in(draft)[0].variable
    captions = List.filled_by(120, n => plain.caption(draft, values, variable, n))
    labeled =
      from_to(0, 119).map(n => "[aria-label='{n}: {captions[n]}'][data-tip='{n}: {captions[n]}']")
    expect numbers(tab, ":is({labeled.join(", ")})") == from_to(0, 119)
    expect numbers(tab, ":not([data-standing=direct])")
      == from_to(0, 119).filter(n => captions[n].contains("→"))
    tab.close()
  }
}

test "the strip shows where each number goes with the other count as it stands" {
  tab = open_with(`{a, plural, =5 {{b, plural, few {x} other {y}}} other {{b, plural, other {z}}}}`)
  tab.focus("b")
  expect tab.is_visible("3: few → other")
  tab.type("a", "5")
  tab.focus("b")
  expect tab.is_visible("3: few")
}

test "the down arrow moves by one row of the strip, which is shorter on a phone" {
  set_time_limit(120s)
  (width, below) = each((390, 21), (1280, 31))
  tab = open_tab("/")
  tab.resize(width, 800)
  paste_over(tab, "Message source", two_forms)
  tab.click("11: many → other")
  tab.press("down")
  expect tab.value("n") == "{below}"
  tab.press("right")
  expect tab.value("n") == "{below + 1}" and sentence(tab) == "{below + 1} ملف"
}

import random
import test_tabs { css }
import ../browsing { open_both, open_with, selected_sentence, sentence }
import ../rules/fixtures {
  dozen, files, guests, guests_in_english, nested, place, place_in_english, sent_in_english,
}

with test_tabs

test "picking values shows their sentence, its reasons and its row" {
  tab = open_with(nested)
  expect sentence(tab) == "She has 103 other"
  expect tab.texts(css(".reasons .key")) == ["few → other"]
  expect tab.has_text(css(".reasons"), "There's no few branch, so it falls back to other.")

  tab.type("n", "1111")
  expect sentence(tab) == "She has 1,111 many"
  expect selected_sentence(tab) == "She has 11 many"

  tab.click("anything else")
  expect sentence(tab) == "They have 1,111 other"
  expect tab.texts(css(".reasons .key")) == ["other", "many → other"]
}

test "each example in the tree, once it's tried, selects its own row" {
  set_time_limit(120s)
  tab = open_with(nested)
  shown = tab.texts(css(".line:not([data-standing=dead]) .wording"))
  expect shown.size == 12
  for text in shown {
    tab.click(css(".line .wording", text: text))
    expect sentence(tab) == text and selected_sentence(tab) == text
  }
}

test "dead wording can be selected until a value is picked" {
  tab = open_with(nested)
  tab.click(css(".line .wording", text: "nil"))
  expect selected_sentence(tab) == "nil"
  tab.type("n", "0")
  expect selected_sentence(tab) == "She has none"
}

test "what isn't a whole number is marked, and the sentence goes back to the last entry that was" {
  tab = open_with(nested)
  expect not tab.is_visible("Whole numbers only. Showing 103.")
  for typed in ["-4", "1.5", "9999999999999999"] {
    tab.type("n", typed)
    expect tab.is_visible("Whole numbers only. Showing 103.")
      and sentence(tab) == "She has 103 other"
  }

  tab.click("111: many")
  expect tab.value("n") == "111" and tab.count(css("input:invalid")) == 0
}

test "a value that the edited message no longer has gives way" {
  tab = open_with(nested)
  tab.click("female")
  tab.type("Message source", `{g, select, robot {beep} other {hello}}`)
  expect sentence(tab) == "beep"
}

test "the reasons name every fallback on the way, a word's as well as a number's" {
  tab = open_with(
    `{g, select, male {} other {}}{n, plural, other {}}{h, select, a {} other {}}{m, plural, few {} other {}}{k, select, other {}}`
  )
  tab.click(css(".control button", text: "female"))
  expect tab.texts(css(".reasons .key")) == ["female → other", "few → other", "few", "other"]
  expect tab.texts(css(".reasons .key[data-standing=falls_back]"))
    == ["female → other", "few → other"]
  expect tab.texts(css(".reasons li > span:last-child")) == [
    "g: The value is female. There's no female branch, so it falls back to other.",
    "n: 103 ends in 03, so it's few. There's no few branch, so it falls back to other.",
    "m: 103 ends in 03, so it's few.",
    "k: The value isn't listed. It falls back to other.",
  ]
}

test "the number field takes Arabic digits, alone or mixed, and the arrows go on from them" {
  tab = open_with(files)
  tab.type("n", "١١١")
  expect sentence(tab) == "111 ملفًا"
  tab.type("n", "1٠٢")
  expect sentence(tab) == "102 ملف"
  expect tab.texts(css(".reasons li > span:last-child"))
    == ["n: 102 ends in 02, so it's other. Only 2 itself is two."]
  tab.press("up")
  expect sentence(tab) == "103 ملفات" and tab.value("n") == "103"
}

test "Arabic digits have the same limits as Western ones" {
  tab = open_with(files)
  for typed in ["-٤", "١٫٥", "٩".repeat(16)] {
    tab.type("n", typed)
    expect tab.is_visible("Whole numbers only. Showing 103.") and sentence(tab) == "103 ملفات"
  }

  tab.type("n", "٩".repeat(15))
  expect sentence(tab) == "999,999,999,999,999 ملفًا"
}

test "a number of any length is the same in any mix of digits, and the arrows step it by one" {
  set_time_limit(120s)
  tab = open_with(`{n, plural, other {#}}`)
  var rng = random.new(1)
  for length in 1..=15 {
    var count = 0, typed = ""
    for _ in 0..length {
      digit = rng.below(10)
      count = count * 10 + digit
      typed.push_char(
        (if rng.below(3) == 0 { "0123456789" } else { "٠١٢٣٤٥٦٧٨٩" }).char_list()[digit]
      )
    }

    tab.type("n", typed)
    expect sentence(tab) == count.with_commas()
    tab.press("up")
    expect sentence(tab) == (count + 1).with_commas() and tab.value("n") == "{count + 1}"
    tab.press("down")
    expect sentence(tab) == count.with_commas() and tab.value("n") == "{count}"
  }
}

test "a number can be pasted back just as the page shows it" {
  tab = open_with(`{n, plural, =1234567890 {#} other {x}}`)
  for switch in ["Western digits", "Arabic-Indic digits"] {
    tab.click(switch)
    shown = tab.texts(css(".line .count"))[0]
    tab.click(css(".line .reach", text: "0"))
    tab.press_in("n", "ctrl+a")
    tab.paste("n", shown)
    expect sentence(tab) == shown
  }
}

test "the arrows stop at the ends of the range" {
  tab = open_with(`{n, plural, other {#}}`)
  for (count, key) in [(0, "down"), (999_999_999_999_999, "up")] {
    tab.type("n", "{count}")
    tab.press(key)
    expect sentence(tab) == count.with_commas() and tab.value("n") == "{count}"
  }
}

fn both(tab: test_tabs.BrowserTab) -> List<Text> { tab.texts(css(".said > p")) }

test "both messages get the same values, and both editors are marked" {
  tab = open_both(files, dozen)
  tab.type("n", "112")
  expect both(tab) == ["112 ملفًا", "112 files"]
  tab.click("12: many")
  expect tab.texts(css(".marked")) == [`many {# ملفًا}`, `=12 {A dozen files}`]
  expect tab.count(css(".cell[data-tone=exact]")) == 0

  tab.click("Arabic-Indic digits")
  tab.click("13: many")
  expect both(tab) == ["١٣ ملفًا", "13 files"]
}

test "the English has its own categories, after the offset" {
  tab = open_both(guests, guests_in_english)
  tab.type("n", "2")
  expect both(tab)[1] == `{name} and 1 other`
}

test "an English ordinal has its own ending" {
  tab = open_both(place, place_in_english)
  expect both(tab) == ["المركز 103", "103rd place"]
  tab.type("n", "111")
  expect both(tab)[1] == "111th place"
  tab.type("n", "121")
  expect both(tab)[1] == "121st place"
}

test "the variables and words of both messages are offered" {
  tab = open_both(
    `{t, select, song {أغنية} other {ملف}}`,
    sent_in_english + ` {n, plural, other {#}}`,
  )
  expect tab.texts(css(".control button"))
    == ["song", "photo", "video", "anything else", "female", "male", "anything else"]
  tab.click(css(".control button", text: "video"))
  tab.click("7: not counted")
  expect both(tab) == ["ملف", "She sent a video 7"]
}

test "dead wording has no English" {
  tab = open_both(`{n, selectordinal, one {الأول} other {#}}`, place_in_english)
  expect tab.count(css(".original, .english-editor .marked")) == 2
  tab.click(css(".spot", text: "one"))
  expect sentence(tab) == "الأول" and tab.count(css(".original, .english-editor .marked")) == 0
}

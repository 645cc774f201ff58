import test_tabs { css, open_tab, role }
import ../browsing { english_field, open_both, open_with, selected_sentence, sentence }
import ../rules/fixtures { files, plural_for_men, you_and_others }

with test_tabs

test "the first message has one fault of each kind, and each leads to its wording" {
  tab = open_tab("/")
  expect tab.texts(css("#report-title")) == ["3 things to fix"]
  expect tab.texts(css(".finding h3")) == [
    "Missing few in female › count",
    "Unreachable: female › one",
    `{name} vanishes from 1 of 12 sentences`,
    `{count} isn't shown in 6 of 12 sentences`,
  ]

  tab.click("other › many")
  expect sentence(tab) == "شارك 11 صورةً" and selected_sentence(tab) == "شارك 11 صورةً"
  tab.click("female › one")
  expect tab.has_text(css(".reasons"), "Exact branches take every number that one would get.")
  expect selected_sentence(tab) == `شاركت {name} صورة`
  tab.click(css(".spot", text: "few"))
  expect sentence(tab) == `شاركت {name} 3 صورةٍ`
}

test "dead wording that was being looked at is let go when the message changes" {
  tab = open_tab("/")
  tab.click("female › one")
  tab.type("Message source", "مرحبًا")
  expect sentence(tab) == "مرحبًا" and tab.texts(css("#report-title")) == ["Nothing to fix"]
}

test "a message that can't be read says why and where, and shows no stale tree" {
  tab = open_with("عدد:\n\{n، plural, other \{#}}")
  expect tab.texts(role(:alert)) == ["Expected a comma or } after “n”, but found an Arabic comma."]
  expect tab.count(css(".line")) == 0 and tab.count(css(".report")) == 0
  tab.click("Go to line 2, column 3")
  expect tab.is_focused("Message source")
}

test "a blank message and an enormous one each get an explanation" {
  tab = open_with("  ")
  expect tab.is_visible("Paste a message to unfold it")
  tab.paste("Message source", List.filled_by(9, i => "\{n{i}, plural, other \{#}}").join(""))
  expect tab.is_visible("This message is too tangled to unfold")
}

test "a missing other is a thing to fix, and its numbers aren't shown as falling back" {
  tab = open_with(`{n, plural, zero {#} one {#} two {#} few {#} many {#}}`)
  expect tab.texts(css("#report-title")) == ["1 thing to fix"] and tab.count(css(".all-clear")) == 0
  expect tab.texts(css(".cell[data-standing=stranded] > span")) == ["100", "101", "102"]
  tab.click("100: other → nothing")
  expect sentence(tab) == "no wording"
}

test "Add is only offered where there's an other to copy" {
  tab = open_with(`{n, plural, zero {#a} one {#b} two {#c} many {#d}}`)
  expect tab.texts(css(".finding h3")) == ["Missing other in n", "Missing few in n"]
  expect tab.texts(css(".finding button")) == ["other", "few"]
  tab.type("Message source", `{n, plural, zero {#a} one {#b} two {#c} many {#d} other {#e}}`)
  expect tab.texts(css(".finding button")) == ["few", "Add few"]
}

test "a form that's added stays flagged until it's reworded" {
  tab = open_with(`{n, plural, zero {#a} one {#b} two {#c} many {#d} other {#e}}`)
  tab.click("Add few")
  expect tab.value("Message source")
    == `{n, plural, zero {#a} one {#b} two {#c} few {#e} many {#d} other {#e}}`
  expect tab.texts(css(".finding h3")) == ["Same as other: few in n"]
  expect tab.texts(css(".line:has(.tag) .wording")) == ["3e"]

  tab.type("Message source", tab.value("Message source").replace(`few {#e}`, `few {#f}`))
  expect tab.texts(css("#report-title")) == ["Nothing to fix"] and tab.count(css(".finding")) == 0
}

test "a missing FEMALE is shown, flagged and added as a missing female is" {
  tab = open_with(`{g, select, MALE {أرسل} other {أُرسل}}`)
  expect tab.texts(css("#report-title")) == ["1 thing to fix"]
  expect tab.texts(css(".finding h3")) == ["Missing FEMALE in g"]
  expect tab.texts(css(".line .key")) == ["MALE", "FEMALE → other", "other"]
  expect tab.texts(css(".control button")) == ["MALE", "FEMALE", "anything else"]

  tab.click("Add FEMALE")
  expect tab.texts(css("#report-title")) == ["Nothing to fix"]
  expect tab.texts(css(".finding[data-severity=note] h3")) == ["Same as other: FEMALE in g"]
}

test "a number that counts below zero is a thing to fix, until it has an exact branch" {
  set_time_limit(120s)
  tab = open_with(you_and_others)
  expect tab.texts(css("#report-title")) == ["1 thing to fix"]
  expect tab.texts(css("[data-severity=warning] :is(h3, p)"))
    == ["Below zero: 0 in n", "The offset takes it below zero, so it needs an exact branch."]

  tab.click("n = 0")
  expect sentence(tab) == "أنت و-1 آخر"
  expect tab.texts(css("[aria-current=true] :is(.key, .reach)")) == ["one", "0, 2"]

  tab.type("Message source", you_and_others.replace("=1", `=0 {لا أحد} =1`))
  expect tab.texts(css("#report-title")) == ["Nothing to fix"]
}

test "a choice's numbers below zero are one thing to fix, which leads to the first one's row" {
  tab = open_with(
    `{n, plural, offset:5 =1 {أ} =5 {ب} one {و# آخر} two {و# آخران} few {و# أشخاص} many {و# شخصًا} other {و# شخص}}`
  )
  expect tab.texts(css("#report-title")) == ["1 thing to fix"]
  expect tab.texts(css("[data-severity=warning] :is(h3, p)")) == [
    "Below zero: 0 and 2–4 in n",
    "The offset takes them below zero, so they need exact branches.",
  ]

  tab.click("n = 0")
  expect tab.value("n") == "0" and tab.texts(css("[aria-current=true] .key")) == ["few"]
}

test "a count that other shows as a percent is refused, and its placeholder is pointed at" {
  tab = open_with(`{n, plural, few {# ج} other {{n, number, percent} ه}}`)
  expect tab.texts(role(:alert)) == [
    "Showing “n” as a percent in other can make ICU pick the category from the multiplied number, such as 300 for 3. This page can't follow that, so give the percent a variable of its own.",
  ]
  expect tab.texts(css(".editor [class*=mark]")) == [`{n, number, percent}`]
  expect tab.is_visible("Go to line 1, column 30") and tab.count(css(".line")) == 0
}

test "a skeleton, a quoted % and a percent in another branch are drawn" {
  for source in [
    `{n, plural, few {# ج} other {{n, number, ::percent} ه}}`,
    `{n, plural, few {# ج} other {{n, number, 0'%'} ه}}`,
    `{n, plural, few {{n, number, percent} ج} other {# ه}}`,
  ] {
    tab = open_with("")
    tab.paste("Message source", source)
    tab.click("3: few")
    expect sentence(tab).ends_with(" ج")
    tab.close()
  }
}

test "English that's refused is one thing to fix, which points at its mistake" {
  set_time_limit(120s)
  (english, reason, marked) = each(
    (`{n, plural, one {# file} other {# files}`, `This { is never closed.`, `{`),
    (
      `{n, plural, one {# file}}`,
      "Its plural on “n” has no other, and ICU refuses a message without one.",
      `{n, plural, one {# file}}`,
    ),
    (
      `{n, select, other {files}}`,
      "The Arabic counts “n”, but the English selects on it.",
      `{n, select, other {files}}`,
    ),
  )

  tab = open_both(files, english)
  expect tab.texts(css("#report-title")) == ["1 thing to fix"]
  expect tab.texts(css("[data-severity=error] :is(h3, p)"))
    == ["The English can't be compared", reason]
  expect tab.texts(css(".is-broken .marked")) == [marked]
  expect tab.count(css(".line")) == 6 and tab.count(css(".sentences .wording")) == 6
  tab.click("line 1, column 1")
  expect tab.is_focused(english_field)

  tab.type(english_field, "")
  expect tab.texts(css("#report-title")) == ["Nothing to fix"]
}

test "a word that Add has copied is noted, until it's reworded or the English is cleared" {
  set_time_limit(120s)
  tab = open_both(
    `{t, select, photo {صورة} other {ملف}}`,
    `{t, select, photo {photo} video {video} other {file}}`,
  )
  report = css("#report-title, .finding h3")
  tab.click("Add video")
  expect tab.texts(report) == ["Nothing to fix", "Same as other: video in t"]
  expect tab.texts(css(".line:has(.tag) :is(.key, .tag)")) == ["video", "same as other"]
  tab.click(css(".spot", text: "video"))
  expect tab.texts(css("[aria-current=true] .key")) == ["video"]

  copied = tab.value("Message source")
  tab.type("Message source", copied.replace(`video {ملف}`, `video {فيديو}`))
  expect tab.texts(report) == ["Nothing to fix"]
  tab.type("Message source", copied)
  expect tab.count(css(".finding")) == 1
  tab.type(english_field, "")
  expect tab.texts(report) == ["Nothing to fix"]
}

test "a masculine may be the same as other, though the English tells them apart" {
  tab = open_both(
    `{g, select, female {أرسلت} male {أرسل} other {أرسل}}`,
    `{g, select, female {She sent} male {He sent} other {They sent}}`,
  )
  expect tab.texts(css("#report-title, .finding h3")) == ["Nothing to fix"]
}

test "a plural that one gender drops is a thing to fix, whatever its format or its English" {
  set_time_limit(120s)
  english_plural =
    `{g, select, female {She has} other {They have}} {n, plural, one {# file} other {# files}}`
  (count, english) = each((`{n}`, ""), (`{n, number}`, ""), (`{n}`, english_plural))
  tab = open_both(plural_for_men.replace(`{n}`, count), english)
  expect tab.texts(css("#report-title")) == ["1 thing to fix"]
  expect tab.texts(css(".finding h3"))
    == ["No plural on n in 1 of 7 sentences", `{n} isn't shown in 3 of 7 sentences`]
  expect tab.texts(css(".line:has(.tag) :is(.key, .tag)")) == ["female", "no plural on n"]

  tab.click("anything else")
  tab.click(css(".finding:first-child .spot"))
  expect tab.texts(css("[aria-current=true] .key")) == ["female"]
  tab.click("Copy findings")
  expect (tab.copied() else "").lines()[0]
    == "- No plural on n in 1 of 7 sentences. Other sentences choose a form for it, but here every number gets the same wording. See: female"
}

test "a dropped plural comes before a placeholder that vanishes, and a bare # after both" {
  tab = open_both(
    `{g, select, female {لديها {n} ملف} other {{name}: {n, selectordinal, other {# {k, select, a {#} other {}}}}}}`,
    "",
  )
  expect tab.texts(css("#report-title, .finding h3")) == [
    "3 things to fix",
    "No plural on n in 1 of 3 sentences",
    `{name} vanishes from 1 of 3 sentences`,
    "A # is printed as it is",
  ]
  expect tab.texts(css(".line:has(.tag) :is(.key, .tag)"))
    == ["female", "no plural on n", `no {name}`, "a", "bare #"]
}

test "each kind of difference from the English has its own words" {
  tab = open_both(
    `{n, selectordinal, offset:1 =0 {{n}} other {#}} {x}`,
    `{n, selectordinal, other {#}} {g, select, female {she} other {they}}`,
  )
  expect tab.texts(css(".line:has(.tag) :is(.key, .tag)")) == ["other", `{n} differs`]
  expect tab.texts(css(".finding :is(h3, p)")) == [
    `{n} differs from the English in 1 of 2 sentences`,
    "The Arabic shows a number that the English doesn't. Compare their offsets.",
    `{x} isn't in the English`,
    "It may be misspelled, and the app may not pass it.",
    "Only the English chooses on g",
    "The Arabic has the same wording whatever its value.",
  ]
}

test "unreachable wording is listed as it's written, each with its reason" {
  tab = open_both(`{n, selectordinal, =1 {أ} =1 {ب} =1.5 {ج} two {د} fiew {ه} other {و}}`, "")
  expect tab.texts(css("#report-title, .finding :is(h3, p)")) == [
    "4 things to fix",
    "Unreachable: =1",
    "An earlier branch is also called =1, and the first one wins.",
    "Unreachable: =1.5",
    "No whole number from 0 up matches =1.5.",
    "Unreachable: two",
    "Every Arabic ordinal is in the category other.",
    "Unreachable: fiew",
    "“fiew” isn't zero, one, two, few, many or other.",
  ]
}

test "a finding has buttons for its first eight places, and is copied with all of them" {
  tab = open_both(
    `{k, select, a {} b {} c {} d {} e {} f {} g {} h {} i {} j {} other {}}`,
    `{name} {k, select, other {}}`,
  )
  expect tab.count(css(".finding")) == 1
  expect tab.texts(css(".spots > button")) == ["a", "b", "c", "d", "e", "f", "g", "h"]
  expect tab.texts(css(".spots > span")) == ["and 3 more"]
  tab.click("Copy findings")
  expect tab.copied()
    == `- {name} is lost from 11 of 11 sentences. The English shows it for the same values. See: a; b; c; d; e; f; g; h; i; j; other`
}

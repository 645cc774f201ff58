import test_tabs { css, open_tab }
import ./browsing { english_field, open_both, open_with, paste_over, sentence }
import ./rules/fixtures { countless, files_in_folder, near_limit, near_limit_in_english }

with test_tabs

test "the page opens on a nested message, whose faults are marked in the tree" {
  tab = open_tab("/")
  expect tab.texts(css("#tree-title")) == ["12 sentences"]
  expect tab.texts(css(".line[data-standing=dead] .wording")) == [`شاركت {name} صورة`]
  expect tab.texts(css(".line[data-standing=falls_back] .wording")) == [`شاركت {name} 3 صورةٍ`]
  expect tab.texts(css(".line:has(.tag) .wording")) == ["شارك 11 صورةً"]
  expect tab.texts(css(".line .tag")) == [`no {name}`]
}

test "a click in the strip leaves the page where it is, and a finding scrolls to its row" {
  tab = open_tab("/")
  tab.resize(1280, 640)
  top = tab.bounding_box(css(".strip")).y
  tab.click("anything else")
  tab.click("111: many")
  expect tab.bounding_box(css(".strip")).y == top
  expect tab.bounding_box(css("[aria-current=true]")).y > 640.0

  tab.click("other › many")
  expect 0.0 < tab.bounding_box(css("[aria-current=true]")).y < 640.0
}

test "the page fits a phone, and typing there doesn't scroll to the tree" {
  tab = open_tab("/")
  tab.resize(360, 740)
  expect not tab.overflows_horizontally(css("html"))
  tab.type("Message source", `{a_rather_long_variable_name, plural, other {# {another_long_name}}}`)
  expect not tab.overflows_horizontally(css("html"))
  expect tab.bounding_box(css("h1")).y > 0.0
}

test "clicking and typing at random breaks nothing" {
  set_time_limit(120s)
  open_tab("/").run_random_steps(60)
}

test "a message near the limit is unfolded whole" {
  set_time_limit(120s)
  tab = open_with("")
  tab.paste("Message source", near_limit)
  expect tab.texts(css("#tree-title")) == ["3,888 sentences"]
  tab.click(css(".finding:nth-child(4) .spot", text: "many"))
  expect tab.texts(css("[aria-current=true] .wording")) == ["هي 0 كتاب 0 كتاب 0 كتاب 11 كتاب"]
}

test "both editors and the first finding are in sight, and they fit a phone" {
  tab = open_both(countless, files_in_folder)
  tab.resize(1280, 900)
  tab.reload()
  for part in ["h1", ".arabic-editor", ".english-editor", ".finding:first-child"] {
    box = tab.bounding_box(css(part))
    expect 0.0 < box.y and box.y + box.height < 900.0
  }

  tab.resize(390, 800)
  expect not tab.overflows_horizontally(css("html, .field, [role=tree]"))
}

test "a message near the limit is compared whole with its English, and a loss leads to its row however far down" {
  set_time_limit(120s)
  tab = open_both(near_limit, near_limit_in_english)
  tab.resize(1280, 900)
  expect tab.texts(css(".finding:nth-child(5) h3")) == [`{plan} is lost from 216 of 3888 sentences`]
  tab.click(css(".finding:nth-child(5) .spot"))
  expect tab.texts(css("[aria-current=true] :is(.wording, .english)"))
    == ["هو 11 كتاب 0 كتاب 0 كتاب 0 كتاب", "11 0 0 0", `{plan} 0 0 0`]
  row = tab.bounding_box(css("[aria-current=true]"))
  expect 0.0 <= row.y and row.y + row.height < 901.0
}

test "README.md's worked example gives just what it shows" {
  set_time_limit(120s)
  message = `
    {count, plural,
      =0 {لم يرسل {name} أي ملف}
      zero {لا ملفات}
      one {أرسل {name} ملفًا واحدًا}
      two {أرسل {name} ملفين}
      many {أرسل # ملفًا}
      other {أرسل {name} # ملف}
    }
    `
  tab = open_tab("/")
  paste_over(tab, "Message source", message)
  expect tab.texts(css("#tree-title")) == ["6 sentences"]
  expect tab.texts(css(".line :is(.key, .reach, .tag, .wording)")) == [
    "=0", "0", `لم يرسل {name} أي ملف`,
    "zero", "unreachable", "لا ملفات",
    "one", "1", `أرسل {name} ملفًا واحدًا`,
    "two", "2", `أرسل {name} ملفين`,
    "few → other", "3–10, 103–110, …", `أرسل {name} 3 ملف`,
    "many", "11–99, 111–199, …", `no {name}`, "أرسل 11 ملفًا",
    "other", "100–102, 200–202, …", `أرسل {name} 100 ملف`,
  ]

  report = css("#report-title, .finding h3")
  note = `{count} isn't shown in 3 of 6 sentences`
  expect tab.texts(report) == [
    "3 things to fix",
    "Missing few in count",
    "Unreachable: zero",
    `{name} vanishes from 1 of 6 sentences`,
    note,
  ]

  expect tab.texts(css(".reasons li > span:last-child"))
    == ["count: 103 ends in 03, so it's few. There's no few branch, so it falls back to other."]
  tab.click("111: many")
  expect sentence(tab) == "أرسل 111 ملفًا"

  tab.click("Add few")
  expect tab.texts(report)[1] == "Same as other: few in count"
  mended = tab.value("Message source")
    .replace(`few {أرسل {name} # ملف}`, `few {أرسل {name} # ملفات}`)
    .replace(`zero {لا ملفات}`, "")
    .replace(`many {أرسل #`, `many {أرسل {name} #`)
  paste_over(tab, "Message source", mended)
  expect tab.texts(report) == ["Nothing to fix", note]

  tab.paste(english_field, `{name} sent {count, plural, one {# file} other {# files}} to {folder}`)
  expect tab.texts(report) == ["1 thing to fix", `{folder} is lost from 6 of 6 sentences`, note]
}

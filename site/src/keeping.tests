// Which messages come back after a reload or on a new visit, whatever was done meanwhile.
import random
import test_tabs { BrowserTab, open_tab }
import ./browsing {
  clear, english_field, open_both, open_with, paste_over, pick, sentence, sources_in,
}
import ./examples
import ./rules/fixtures { countless, files_in_folder, two_forms }

with test_tabs

test "her message outlasts a reload, and a look at an example" {
  tab = open_with("رسالتي")
  pick(tab, "Book basket")
  expect sentence(tab) == "في سلّتك 103 كتب"
  tab.reload()
  expect tab.value("Message source") == "رسالتي"
}

test "both sources come back whole by a reload and a new visit" {
  tab = open_both(countless, files_in_folder)
  tab.reload()
  expect sources_in(tab) == (countless, files_in_folder)
  expect sources_in(open_tab("/")) == (countless, files_in_folder)
}

test "a reload doesn't swap one tab's message for another's" {
  first = open_with("first")
  second = open_with("second")
  first.reload()
  expect first.value("Message source") == "first" and second.value("Message source") == "second"
}

test "reading a colleague's link doesn't replace the message that she left" {
  open_with("hers").close()
  open_tab("/#message=theirs").close()
  expect open_tab("/").value("Message source") == "hers"
}

test "a link's message is kept as hers once she changes it, and not for Undo or Redo" {
  tab = open_with("hers")
  tab.visit("/#message=first")
  tab.reload()
  tab.visit("/#message=second")
  tab.click("Undo")
  tab.click("Redo")
  expect open_tab("/").value("Message source") == "hers"
  tab.type("Message source", "second, corrected")
  expect open_tab("/").value("Message source") == "second, corrected"
}

test "a message that was saved before there was any English opens with none" {
  tab = open_both("جديد", "new")
  tab.store(:local, "message", `"قديم"`)
  expect sources_in(open_tab("/")) == ("قديم", "")
}

test "an example is only kept once she changes it, as by clearing its English" {
  set_time_limit(120s)
  tab = open_tab("/")
  paste_over(tab, "Message source", two_forms)
  pick(tab, "Orders")
  tab.reload()
  expect sources_in(tab) == (two_forms, "")

  pick(tab, "Orders")
  clear(tab, english_field)
  tab.reload()
  orders = examples.all.first_where(it => it.title == "Orders") else panic("it's an example")
  expect sources_in(tab) == (orders.sources.arabic, "")
    and sources_in(open_tab("/")) == sources_in(tab)
}

test "English that's cleared from an example stays cleared" {
  tab = open_tab("/")
  tab.paste(english_field, "photos")
  tab.type(english_field, "")
  tab.reload()
  expect sources_in(tab).1 == "" and sources_in(open_tab("/")).1 == ""
}

test "English that Ctrl+Z takes back from an example stays cleared too" {
  tab = open_tab("/")
  tab.paste(english_field, "photos")
  tab.press("ctrl+z")
  tab.reload()
  expect sources_in(tab).1 == "" and sources_in(open_tab("/")).1 == ""
}

type Deed = write | follow_link | look_at_example | reload | close_and_reopen

// `message` is the one that the tab was last given, not counting a look at an example.
data Desk { tab: BrowserTab, message: Text }

fn open_desk(browser: Str, last_written: Str) -> Desk {
  tab = open_tab("/", browser: browser)
  expect tab.value("Message source") == last_written
  Desk { tab, message: last_written }
}

fn work_at_random(seed: u32) {
  var rng = random.new(seed)
  browser = "browser{seed}"
  var last_written = copy examples.all[0].sources.arabic
  var desks = [open_desk(browser, last_written), open_desk(browser, last_written)]
  for turn in 0..30 {
    edit desk = desks[rng.below(2)]
    text = "m{turn}"
    match Deed.all[rng.below(Deed.all.size)] {
      :write => {
        desk.tab.type("Message source", text)
        desk.message = text
        last_written = text
      }
      :follow_link => {
        desk.tab.visit("/#message={text}")
        desk.message = text
      }
      :look_at_example => pick(desk.tab, "Book basket")
      :reload => {
        desk.tab.reload()
        expect desk.tab.value("Message source") == desk.message
      }
      :close_and_reopen => {
        desk.tab.close()
        desk = open_desk(browser, last_written)
      }
    }
  }
}

test "a reload gives a tab its own message, and a new visit the last that she wrote" {
  set_time_limit(120s)
  work_at_random(u32(each(0..4)))
}

// Which messages come back after a reload, a new visit or Undo, whatever was done meanwhile.
import random
import test_tabs { BrowserTab, open_tab }
import ./browsing { clear, english_field, paste_over, pick, sources_in }
import ./examples
import ./rules/fixtures { two_forms }

with test_tabs

type Deed = write | follow_link | look_at_example | reload | close_and_reopen

// `message` is the one that the tab was last given, not counting a look at an example.
data Desk { tab: BrowserTab, message: Text }

fn open_desk(browser: Str, last_written: Str) -> Desk {
  tab = open_tab("/", browser: browser)
  expect tab.value("Message source") == last_written
  Desk { tab, message: last_written }
}

fn work_at_random(seed: u32) {
  var rng = random.new(seed)
  browser = "browser{seed}"
  var last_written = copy examples.all[0].sources.arabic
  var desks = [open_desk(browser, last_written), open_desk(browser, last_written)]
  for turn in 0..30 {
    edit desk = desks[rng.below(2)]
    text = "m{turn}"
    match Deed.all[rng.below(Deed.all.size)] {
      :write => {
        desk.tab.type("Message source", text)
        desk.message = text
        last_written = text
      }
      :follow_link => {
        desk.tab.visit("/#message={text}")
        desk.message = text
      }
      :look_at_example => pick(desk.tab, "Book basket")
      :reload => {
        desk.tab.reload()
        expect desk.tab.value("Message source") == desk.message
      }
      :close_and_reopen => {
        desk.tab.close()
        desk = open_desk(browser, last_written)
      }
    }
  }
}

test "a reload gives a tab its own message, and a new visit the last that she wrote" {
  set_time_limit(120s)
  work_at_random(u32(each(0..4)))
}

type Change = extend | paste_over | type_over | clear | link | example

// Returns the messages that were swept away, oldest first.
fn change_at_random(tab: BrowserTab, seed: u32) -> List<Text> {
  var rng = random.new(seed), swept = List<Text>()
  for turn in 0..12 {
    before = tab.value("Message source")
    change = Change.all[rng.below(Change.all.size)]
    text = "{turn} رسالة {turn}"
    tab.press_in("Message source", if change == :extend { "end" } else { "ctrl+a" })
    match change {
      :extend | :paste_over => tab.paste("Message source", text)
      :type_over => tab.type("Message source", text)
      :clear => tab.press("backspace")
      :link => tab.visit("/#message={text}")
      :example => pick(tab, "Book basket")
    }

    if change != :extend and before != "" and before != tab.value("Message source") {
      swept.push(before)
    }
  }

  swept
}

test "Undo goes back through every message that was swept away, and Redo returns" {
  set_time_limit(120s)
  tab = open_tab("/")
  var swept = change_at_random(tab, u32(each(0..4)))
  newest = tab.value("Message source")
  while tab.is_enabled("Undo") {
    tab.click("Undo")
    if swept.last() == tab.value("Message source") { _ = swept.pop() }
  }

  expect swept == []
  while tab.is_enabled("Redo") { tab.click("Redo") }
  expect tab.value("Message source") == newest
}

test "an example is only kept once she changes it, as by clearing its English" {
  set_time_limit(120s)
  tab = open_tab("/")
  paste_over(tab, "Message source", two_forms)
  pick(tab, "Orders")
  tab.reload()
  expect sources_in(tab) == (two_forms, "")

  pick(tab, "Orders")
  clear(tab, english_field)
  tab.reload()
  orders = examples.all.first_where(it => it.title == "Orders") else panic("it's an example")
  expect sources_in(tab) == (orders.sources.arabic, "")
    and sources_in(open_tab("/")) == sources_in(tab)
}

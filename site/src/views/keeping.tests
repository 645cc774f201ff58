// Which message comes back after a reload or a new visit, whatever two tabs have done meanwhile.
import random
import test_tabs { BrowserTab, open_tab }
import ../examples

with test_tabs

type Deed = write | follow_link | look_at_example | reload | close_and_reopen

// `message` is the one that the tab was last given, not counting a look at an example.
data Desk { tab: BrowserTab, message: Text }

fn open_desk(browser: Str, last_written: Str) -> Desk {
  tab = open_tab("/", browser: browser)
  expect tab.value("Message source") == last_written
  Desk { tab, message: last_written }
}

fn work_at_random(seed: u32) {
  var rng = random.new(seed)
  browser = "browser{seed}"
  var last_written = copy examples.all[0].source
  var desks = [open_desk(browser, last_written), open_desk(browser, last_written)]
  for turn in 0..30 {
    edit desk = desks[rng.below(2)]
    text = "m{turn}"
    match Deed.all[rng.below(Deed.all.size)] {
      :write => {
        desk.tab.type("Message source", text)
        desk.message = text
        last_written = text
      }
      :follow_link => {
        desk.tab.visit("/#message={text}")
        desk.message = text
      }
      :look_at_example => {
        desk.tab.click("Examples")
        desk.tab.click("Book basket")
      }
      :reload => {
        desk.tab.reload()
        expect desk.tab.value("Message source") == desk.message
      }
      :close_and_reopen => {
        desk.tab.close()
        desk = open_desk(browser, last_written)
      }
    }
  }
}

test "a reload gives a tab its own message, and a new visit the last that she wrote" {
  set_time_limit(120s)
  work_at_random(u32(each(0..4)))
}

import test_tabs { css, open_tab, wait }
import ./helpers { record, text_of }

with test_tabs

const heard = "0 new · 10 returning"
const unheard = "10 new · 0 returning"

test "a session that's saved says so, and outlasts a reload that asks nothing" {
  tab = open_tab("/")
  record(tab, [:bird])
  expect text_of(tab, ".toast").starts_with("Recorded.") and tab.count(css(".saving")) == 0
  tab.reload()
  expect tab.browser_messages().is_empty()
  expect text_of(tab, "#book-bird .tally") == heard
}

test "with the storage full, a session isn't called recorded, and the warning stays" {
  tab = open_tab("/")
  tab.set_storage_full(true)
  record(tab, [:bird])
  expect tab.count(css(".toast")) == 1
  expect text_of(tab, ".toast").starts_with("This session isn't saved.")
  wait(1m)
  tab.click("Children")
  tab.click("Try saving again")
  expect text_of(tab, ".saving").starts_with("Your latest changes aren't saved.")
  tab.reload()
  expect tab.browser_messages() == ["Leave site?"]
}

test "once there's room, another try or the next change saves the session" {
  tab = open_tab("/")
  tab.set_storage_full(true)
  record(tab, [:bird])
  tab.set_storage_full(false)
  tab.click(each("Try saving again", "Any theme"))
  expect tab.count(css(".saving")) == 0
  tab.reload()
  expect tab.browser_messages().is_empty()
  expect text_of(tab, "#book-bird .tally") == heard
}

test "if another tab saves first, its session is kept, and this tab goes on warning" {
  (tab, other) = (open_tab("/"), open_tab("/"))
  tab.set_storage_full(true)
  record(tab, [:bird])
  tab.set_storage_full(false)
  record(other, [:turtle])
  tab.click("Try saving again")
  expect text_of(tab, ".saving").starts_with("Your latest changes aren't saved.")
  tab.reload()
  expect text_of(tab, "#book-bird .tally") == unheard
  expect text_of(tab, "#book-turtle .tally") == heard
}

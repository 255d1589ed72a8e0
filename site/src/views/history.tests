import test_tabs { css, open_tab }
import ../rules/helpers as rules { ids_for }
import ./helpers {
  delete_session, record, remove_child, replace_library, saved_library, storage_key, text_of,
}

with test_tabs

test "the latest session comes first, with its books and its children" {
  tab = open_tab("/")
  tab.click("Past sessions")
  expect tab.count(css("tbody tr")) == 12
  expect text_of(tab, "tbody tr:first-child .book-tag")
    == "Cat Says No | Muddy, Muddy Dog | Room on the Red Bus? | One Red Apple, Two"
  cells = tab.texts(css("tbody tr:first-child > *"))
  expect cells[0] == "Feb 22, 2027" and cells[3] == "9"
  expect cells[2] == "Zuri, Ollie, Mia, Layla, Anya, Rohan, Theo, Sofía, Nico"
}

test "a search finds the sessions that have both a child and a book" {
  tab = open_tab("/")
  tab.click("Past sessions")
  tab.type(css(".ledger header input"), "pip panda")
  expect text_of(tab, "tbody tr > :first-child") == "Feb 15, 2027"
}

// ## Deleting and undoing

test "a deleted session stops counting, and Undo brings it back" {
  tab = open_tab("/")
  delete_session(tab, "Jan 18, 2027")
  tab.click("Find books")
  expect text_of(tab, "#book-cake .tally") == "10 new · 0 returning"
  tab.click("Undo")
  expect text_of(tab, "#book-cake .tally") == "7 new · 3 returning"
}

test "Undo doesn't bring back the attendance of a child who was removed meanwhile" {
  tab = open_tab("/")
  delete_session(tab, "Feb 22, 2027")
  remove_child(tab, "Mia")
  tab.click("Undo")
  restored = saved_library(tab).sessions[11]
  expect "{restored.day}" == "2027-02-22" and restored.children.size == 8
}

test "Undo still brings back a session whose only child has been removed" {
  tab = open_tab("/")
  tab.click("No one")
  tab.click("Kim")
  record(tab, [:bird])
  delete_session(tab, "Mar 1, 2027")
  remove_child(tab, "Juno")
  tab.click("Undo")
  restored = saved_library(tab).sessions[12]
  expect restored.books == ids_for([:bird]) and restored.children.is_empty()
}

test "an Undo doesn't write over a session that's there again" {
  tab = open_tab("/")
  delete_session(tab, "Feb 22, 2027")

  // Clearing the storage brings the sample's sessions back.
  tab.store(:local, storage_key, none)
  tab.click("Correct Feb 22, 2027")
  tab.click("Mia came")
  tab.click("Save the session")
  tab.click("Undo")
  expect saved_library(tab).sessions[11].children.size == 8
}

test "an Undo after starting over replaces no session, and gives nobody another's history" {
  tab = open_tab("/")
  record(tab, [:bird])
  delete_session(tab, "Mar 1, 2027")
  replace_library(tab, :sample)
  tab.click("Find books")
  record(tab, [:turtle])
  tab.click("Undo")
  expect text_of(tab, "#book-turtle .tally") == "0 new · 10 returning"
  expect text_of(tab, "#book-bird .tally") == "10 new · 0 returning"
}

test "an Undo from before starting over, in either tab, adds no session and says why" {
  tab = open_tab("/")
  actor = if each(true, false) { tab } else { open_tab("/") }
  delete_session(tab, "Feb 22, 2027")
  replace_library(actor, :sample)
  tab.click("Undo")
  expect tab.count(css("tbody tr")) == 12
  on_that_day = saved_library(tab).sessions.filter(session => "{session.day}" == "2027-02-22")
  expect on_that_day.map(session => session.children.size) == [9]
  expect text_of(tab, ".toast").contains("the library has started over")
}

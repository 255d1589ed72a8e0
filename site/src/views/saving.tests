import test_tabs { BrowserTab, css, open_blank_tab, open_tab, wait }
import ../rules/helpers as rules { id_for, today }
import ../rules/loans { Loan }
import ../rules/sample { sample_library }
import ./helpers {
  add_books, add_family, change_elsewhere, delete_session, record, replace_library, saved_library,
  stacked, storage_key, text_of,
}

with test_tabs

const heard = "0 new · 10 returning"
const unheard = "10 new · 0 returning"

test "a session that's saved says so, and outlasts a reload that asks nothing" {
  tab = open_tab("/")
  record(tab, [:bird])
  expect text_of(tab, ".toast").starts_with("Recorded.") and tab.count(css(".saving")) == 0
  tab.reload()
  expect tab.browser_messages().is_empty()
  expect text_of(tab, "#book-bird .tally") == heard
}

test "a tab that slept through a loan takes the book out of its stack as it's shown again" {
  tab = open_tab("/")
  add_books(tab, [:bird, :cat])
  loan = Loan { ..saved_library(tab).loans[0], book: id_for(:bird) }
  tab.hide()
  change_elsewhere(tab, it => it.add_loan(loan), is_asleep: true)
  tab.show()
  expect stacked(tab) == "Cat Says No"
}

// The last page whose books were fixed saved this, after it recorded the rabbit book for the ten
// children, stacked the bird book and lent the turtle book.
const before_own_books: [u8] = embed "golden/before_own_books.json"

test "a library that was saved before books could be added loses nothing, then or when it's saved" {
  tab = open_blank_tab()
  tab.store(:local, storage_key, before_own_books.utf8_lossy())
  tab.visit("/")
  for _ in 0..2 {
    expect tab.count(css(".saving")) == 0
    library = saved_library(tab)
    expect library.collection.books.size == 42 and library.sessions.size == 13
    expect library.sessions[..12] == sample_library(today).sessions
    expect library.loans[..5] == sample_library(today).loans
    expect stacked(tab) == "Little Bird, Big Wind"
    expect text_of(tab, "#book-turtle .loan") == "On loan · due Mar 15"
    expect text_of(tab, "#book-rabbit .tally") == heard
    tab.type("Room", "Cozy corner (8)")
    tab.reload()
  }

  expect tab.stored(:local, storage_key) != before_own_books.utf8_lossy()
}

// ## Storage that's full

test "with the storage full, a session isn't called recorded, and the warning stays" {
  tab = open_tab("/")
  tab.set_storage_full(true)
  record(tab, [:bird])
  expect tab.count(css(".toast")) == 1
  expect text_of(tab, ".toast").starts_with("This session isn't saved.")
  wait(1m)
  tab.click("Children")
  tab.click("Try saving again")
  expect text_of(tab, ".saving").starts_with("Your latest changes aren't saved.")
  tab.reload()
  expect tab.browser_messages() == ["Leave site?"]
}

test "once there's room, another try or the next change saves the session" {
  tab = open_tab("/")
  tab.set_storage_full(true)
  record(tab, [:bird])
  tab.hide()
  tab.set_storage_full(false)
  tab.show()
  tab.click(each("Try saving again", "Any theme"))
  expect tab.count(css(".saving")) == 0
  tab.reload()
  expect tab.browser_messages().is_empty()
  expect text_of(tab, "#book-bird .tally") == heard
}

test "if another tab saves first, its session is kept, and this tab goes on warning" {
  (tab, other) = (open_tab("/"), open_tab("/"))
  tab.set_storage_full(true)
  record(tab, [:bird])
  tab.set_storage_full(false)
  record(other, [:turtle])
  tab.click("Try saving again")
  expect text_of(tab, ".saving").starts_with("Your latest changes aren't saved.")
  tab.reload()
  expect text_of(tab, "#book-bird .tally") == unheard
  expect text_of(tab, "#book-turtle .tally") == heard
}

// ## Saved text that can't be read

const damaged = `{"families":[{"id":1,"name":"Díaz"`

fn open_damaged() -> BrowserTab {
  tab = open_blank_tab()
  tab.store(:local, storage_key, damaged)
  tab.visit("/")
  tab
}

fn replace_damaged(tab: BrowserTab) {
  tab.click("Replace it")
  tab.click("Replace them")
}

test "saved text that can't be read gives way to the sample" {
  tab = open_tab("/")
  tab.store(:local, storage_key, "not a library")
  tab.reload()
  expect tab.texts(css(".headcount")) == ["10 children expected"]
  expect tab.has_text(css(".alert"), "couldn't be read")
}

test "text that can't be read is left alone while the sample is used, and can be downloaded" {
  tab = open_damaged()
  tab.click("Everyone")
  record(tab, [:bird])
  expect text_of(tab, "#book-bird .tally") == "0 new · 15 returning"
  expect text_of(tab, ".toast").starts_with("This session isn't saved.")
  expect text_of(tab, ".saving").starts_with("What was saved here couldn't be read")
  tab.click("Download what was saved")
  expect tab.downloads().map(file => file.text()) == [damaged]
  tab.reload()
  expect tab.browser_messages() == ["Leave site?"]
  expect tab.stored(:local, storage_key) == damaged
}

test "an open tab doesn't write over text that it can't read, even if it slept through that" {
  tab = open_tab("/")
  tab.click("No one")
  tab.store(:local, storage_key, damaged, is_heard: each(true, false))
  tab.click("Everyone")
  expect tab.stored(:local, storage_key) == damaged
  expect text_of(tab, ".saving").starts_with("What was saved here couldn't be read")
}

test "text that can't be read is replaced only after a yes, and then saving resumes" {
  tab = open_damaged()
  tab.click("Everyone")
  tab.click("Replace it")
  tab.click("Cancel")
  expect tab.stored(:local, storage_key) == damaged
  replace_damaged(tab)
  record(tab, [:bird])
  expect tab.count(css(".saving")) == 0 and saved_library(tab).sessions.size == 13
  expect text_of(tab, "#book-bird .tally") == heard
}

test "the warning about unreadable text says that a replacement keeps nothing done meanwhile" {
  tab = open_damaged()
  record(tab, [:bird])
  expect text_of(tab, ".saving").contains("Nothing that you do now will be kept.")
  replace_damaged(tab)
  expect text_of(tab, "#book-bird .tally") == unheard
}

test "a replacement that finds the storage full says so, and can be tried again" {
  tab = open_damaged()
  tab.set_storage_full(true)
  replace_damaged(tab)
  expect text_of(tab, ".saving").contains("Replacing it failed")
  expect tab.stored(:local, storage_key) == damaged
  tab.set_storage_full(false)
  replace_damaged(tab)
  record(tab, [:bird])
  expect tab.count(css(".saving")) == 0 and saved_library(tab).sessions.size == 13
}

test "starting empty replaces text that can't be read, and says so if the storage is full" {
  tab = open_damaged()
  tab.set_storage_full(true)
  replace_library(tab, :empty)
  expect text_of(tab, ".saving").contains("Replacing it failed")
  expect tab.stored(:local, storage_key) == damaged
  expect text_of(tab, ".headcount") == "0 children expected"
  expect not text_of(tab, ".saving").contains("sample")
  tab.set_storage_full(false)
  replace_library(tab, :empty)
  expect tab.count(css(".saving")) == 0 and saved_library(tab).collection.books.is_empty()
}

// ## An Undo from a library that has ended

// Leaves an Undo on offer, for a session at which only a new child heard the bird book.
fn delete_a_newcomers_session(tab: BrowserTab) {
  tab.click("No one")
  add_family(tab, "Ng", "Bo")
  record(tab, [:bird])
  delete_session(tab, "Mar 1, 2027")
  tab.click("Find books")
}

test "an Undo after unreadable text is replaced gives nobody another child's history" {
  tab = open_damaged()
  delete_a_newcomers_session(tab)
  replace_damaged(tab)
  tab.click("Undo")
  expect text_of(tab, "#book-bird .tally") == unheard
}

type Ending = started_over | cleared | cleared_and_started_over | damaged_and_replaced

fn end_library(tab: BrowserTab, actor: BrowserTab, ending: Ending) {
  match ending {
    :started_over => {}
    :cleared | :cleared_and_started_over => tab.store(:local, storage_key, none)
    :damaged_and_replaced => tab.store(:local, storage_key, damaged)
  }

  if ending != :cleared { replace_library(actor, :sample) }
}

fn expect_undo_to_be_refused(tab: BrowserTab) {
  saved = tab.stored(:local, storage_key)
  tab.click("Undo")
  expect tab.stored(:local, storage_key) == saved
  expect tab.count(css("tbody tr")) == 12
  expect text_of(tab, ".toast").contains("the library has started over")
}

test "however a library ends, and in whichever tab, an Undo from before changes nothing" {
  set_time_limit(5m)
  tab = if each(true, false) { open_tab("/") } else { open_damaged() }
  actor = if each(true, false) { tab } else { open_tab("/") }
  ending = each(Ending.all)
  record(tab, [:bird])
  delete_session(tab, "Mar 1, 2027")
  end_library(tab, actor, ending)
  expect_undo_to_be_refused(tab)
}

type Mishap = slept_through | not_saved | cleared_afterward

test "an Undo from before starting over changes nothing, even if that was missed or lost" {
  tab = open_tab("/")
  mishap = each(Mishap.all)
  record(tab, [:bird])
  delete_session(tab, "Mar 1, 2027")
  before = tab.stored(:local, storage_key)
  tab.set_storage_full(mishap == :not_saved)
  end_library(tab, tab, :started_over)
  match mishap {
    :slept_through => {
      after = tab.stored(:local, storage_key)
      tab.store(:local, storage_key, before)
      tab.store(:local, storage_key, after, is_heard: false)
    }
    :not_saved => {}
    :cleared_afterward => tab.store(:local, storage_key, none)
  }

  expect_undo_to_be_refused(tab)
}

test "however a library ends, and in whichever tab, the next shares no new id with it" {
  set_time_limit(5m)
  tab = if each(true, false) { open_tab("/") } else { open_damaged() }
  actor = if each(true, false) { tab } else { open_tab("/") }
  ending = each(Ending.all)
  delete_a_newcomers_session(tab)
  end_library(tab, actor, ending)
  add_family(actor, "Oz", "Al")
  record(actor, [:turtle])

  // If the new session had the old one's id, deleting it would let the old one back in its place.
  delete_session(actor, "Mar 1, 2027")
  actor.click("Find books")
  older_undo = css("[data-kind=info]:not([data-kind=info] ~ *) button", text: "Undo")
  tab.click(older_undo)
  actor.click("Undo")
  expect text_of(tab, "#book-bird .tally") == "11 new · 0 returning"
  expect text_of(tab, "#book-turtle .tally") == "0 new · 11 returning"
  expect saved_library(tab).sessions.size == 13
}

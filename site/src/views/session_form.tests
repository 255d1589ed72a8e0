import json
import test_tabs { css, in_row, open_tab, role }
import ../rules/helpers as rules { ids_for, in_days, today }
import ../rules/sample { sample_library }
import ../rules/sample_books { SampleBook }
import ./helpers {
  add_books, begin_session_correction, books_named, delete_session, enter_book, form_alert, lend,
  look_up, open_saved_tab, owl, press_for, record, replace_library, saved_library, stacked,
  storage_key, take_back, text_of, titles_on,
}

with test_tabs

// ## Recording a story hour

test "a recorded book is heard by those who came, and not by those who were only expected" {
  tab = open_tab("/")
  add_books(tab, [:bird])
  tab.click("We read these")
  tab.click("Juno came")
  tab.click("Layla came")
  tab.click("Save the session")
  expect stacked(tab) == ""
  expect titles_on(tab, :too_recent).contains("Little Bird, Big Wind")
  expect text_of(tab, "#book-bird .tally") == "1 new · 9 returning"
  tab.click("Everyone")
  expect text_of(tab, "#book-bird .tally") == "5 new · 10 returning"
}

test "a book that was swapped at the last minute is recorded in place of the planned one" {
  tab = open_tab("/")
  add_books(tab, [:bird])
  tab.click("We read these")
  tab.press_in("Books read", "backspace")
  tab.type("Books read", "turtle")
  tab.click(role(:option, "Come Out, Turtle"))
  tab.click("Save the session")
  expect text_of(tab, "#book-bird .tally") == "10 new · 0 returning"
  expect text_of(tab, "#book-turtle .tally") == "0 new · 10 returning"
}

test "a story hour that's recorded late counts from the day that it was held" {
  tab = open_tab("/")
  add_books(tab, [:bird])
  tab.click("We read these")
  tab.type("Held on", "{in_days(-28)}")
  tab.click("Save the session")
  expect titles_on(tab, :ready).contains("Little Bird, Big Wind")
}

test "an afternoon story hour leaves the morning's in the history" {
  tab = open_tab("/")
  for book in [SampleBook.bird, :turtle] {
    add_books(tab, [book])
    tab.click("We read these")
    if book == :turtle { tab.click("Juno came") }
    tab.click("Save the session")
  }

  tab.reload()
  expect text_of(tab, "#book-bird .tally") == "0 new · 10 returning"
  expect text_of(tab, "#book-turtle .tally") == "1 new · 9 returning"
  tab.click("Past sessions")
  expect tab.count(css("tbody tr")) == 14
  tab.click(in_row("Come Out, Turtle", "Delete Mar 1, 2027"))
  expect tab.count(css("tbody tr")) == 13
  expect text_of(tab, "tbody tr:first-child .book-tag") == "Little Bird, Big Wind"
}

test "a stack for a later day can't be recorded yet" {
  tab = open_tab("/")
  add_books(tab, [:bird])
  expect tab.is_visible("We read these")
  tab.type("Day", "{in_days(1)}")
  expect not tab.is_visible("We read these")
}

test "the picks that weren't read stay, in order, even one that's set aside" {
  tab = open_tab("/")
  add_books(tab, [:bird, :rabbit, :turtle])
  lend(tab, :bird)
  tab.click("We read these")
  tab.click("Remove: Come Out, Turtle")
  tab.click("Save the session")
  expect saved_library(tab).sessions[12].books == ids_for([:rabbit])
  expect stacked(tab) == "Come Out, Turtle"
  expect tab.is_visible("Dismiss Little Bird, Big Wind")
  expect text_of(tab, "#book-bird .tally") == "10 new · 0 returning"
  expect text_of(tab, "#book-turtle .tally") == "10 new · 0 returning"
  take_back(tab, :bird)
  expect stacked(tab) == "Little Bird, Big Wind | Come Out, Turtle"
}

// ## What the form refuses

test "a form that's refused or abandoned records nothing" {
  tab = open_tab("/")
  add_books(tab, [:bird])
  tab.click("We read these")
  tab.click("Juno came")
  tab.type("Held on", "{in_days(1)}")
  tab.click("Save the session")
  expect form_alert(tab) == "That day hasn't come yet."
  tab.press("escape")
  expect stacked(tab) == "Little Bird, Big Wind"
  expect text_of(tab, "#book-bird .tally") == "10 new · 0 returning"
  tab.click("We read these")
  expect tab.is_checked("Juno came")
}

test "the form stops asking for a book once it has one, but goes on about anything else" {
  tab = open_tab("/")
  add_books(tab, [:bird])
  lend(tab, :bird)
  tab.click("We read these")
  (days_ahead, before, after) = each(
    (0, "Add at least one book.", ""),
    (1, "That day hasn't come yet.", "That day hasn't come yet."),
  )
  tab.type("Held on", "{in_days(days_ahead)}")
  tab.click("Save the session")
  expect form_alert(tab) == before
  if each(true, false) {
    tab.click("Add to books read: Little Bird, Big Wind")
  } else {
    tab.type("Books read", "turtle")
    tab.click(role(:option, "Come Out, Turtle"))
  }

  expect form_alert(tab) == after
}

test "a form whose books and children have all gone, by another tab's doing, records nothing" {
  (tab, other) = (open_tab("/"), open_tab("/"))
  add_books(tab, [:bird])
  tab.click("We read these")
  replace_library(other, :sample)
  tab.click("Save the session")
  expect form_alert(tab) == "Add at least one book."
  tab.type("Books read", "turtle")
  tab.click(role(:option, "Come Out, Turtle"))
  tab.click("Save the session")
  expect form_alert(tab) == "Tick at least one child."
  expect saved_library(tab).sessions.size == 12
}

// ## Picks that are set aside for a loan

test "a pick that was set aside for a loan isn't recorded as read unless she says so" {
  tab = open_tab("/")
  add_books(tab, [:turtle, :bird])
  lend(tab, :turtle)
  tab.click("We read these")
  tab.click("Save the session")
  expect text_of(tab, "#book-bird .tally") == "0 new · 10 returning"
  expect text_of(tab, "#book-turtle .tally") == "10 new · 0 returning"
}

test "a book that was read and then lent goes on the form with one press" {
  tab = open_tab("/")
  add_books(tab, [:bird, :rabbit, :turtle])
  lend(tab, :bird)
  tab.click("We read these")
  expect books_named(tab, "dialog .chip") == [:rabbit, :turtle]
  expect books_named(tab, ".offers button") == [:bird]
  expect tab.value("Held on") == "2027-03-01"
  tab.click("Add to books read: Little Bird, Big Wind")
  tab.click("Save the session")
  expect saved_library(tab).sessions[12].books == ids_for([:rabbit, :turtle, :bird])
  expect text_of(tab, "#book-bird .tally") == "0 new · 10 returning"
  expect text_of(tab, "#book-bird .loan") == "On loan · due Mar 15"
  expect stacked(tab) == "" and tab.count(css(".set-aside")) == 0
}

test "a story hour can be recorded when every pick is set aside, and canceling changes nothing" {
  tab = open_tab("/")
  add_books(tab, [:bird])
  lend(tab, :bird)
  expect tab.is_disabled("Print the stack")
  tab.click("We read these")
  tab.click("Save the session")
  expect form_alert(tab) == "Add at least one book."
  tab.click("Add to books read: Little Bird, Big Wind")
  tab.click("Cancel")
  expect saved_library(tab).sessions.size == 12 and stacked(tab) == ""
  expect tab.is_visible("Dismiss Little Bird, Big Wind")
}

test "whichever picks are lent, the form names each once, and a press changes only the form" {
  set_time_limit(2m)
  tab = open_tab("/")
  picks = [SampleBook.turtle, :bird, :rabbit]
  add_books(tab, picks)
  var kept = List<SampleBook>(), lent = List<SampleBook>()
  for book in picks {
    if each(true, false) { lent.push(book) } else { kept.push(book) }
  }

  for book in lent { lend(tab, book) }
  before = saved_library(tab)
  tab.click("We read these")
  for pressed in 0..=lent.size {
    expect books_named(tab, "dialog .chip") == kept + lent[..pressed]
    expect books_named(tab, ".offers button") == lent[pressed..]
    expect saved_library(tab) == before
    if lent.get(pressed) is some(book) { tab.click("Add to books read: {book.title}") }
  }

  tab.click("Save the session")
  expect saved_library(tab).sessions[12].books == ids_for(kept + lent)
  expect saved_library(tab).loans == before.loans
}

test "a pick that's set aside isn't offered for a later day's plan, or in a correction" {
  tab = open_tab("/")
  expect not tab.is_visible("We read these")
  add_books(tab, [:bird])
  lend(tab, :bird)
  tab.type("Day", "{in_days(1)}")
  expect not tab.is_visible("We read these")
  begin_session_correction(tab, "Feb 22, 2027")
  expect not tab.has_text(css("dialog"), "Little Bird, Big Wind")
}

test "a double click on an offer adds that book once, and touches nothing else" {
  set_time_limit(2m)
  tab = open_tab("/")
  add_books(tab, [:bird, :turtle])
  lend(tab, :bird)
  lend(tab, :turtle)
  tab.click("We read these")

  // Asking for the layout moves the test to Chromium, where the form shifts under the pointer.
  _ = tab.bounding_box(css(".offers"))
  tab.double_click("Add to books read: Little Bird, Big Wind")
  expect books_named(tab, "dialog .chip") == [:bird]
  tab.double_click("Add to books read: Come Out, Turtle")
  expect books_named(tab, "dialog .chip") == [:bird, :turtle]
  expect tab.count(css(".attendance :checked")) == 10
}

// ## Recording while another tab is at work

test "two tabs that have the form open at once each record a session of their own" {
  (tab, other) = (open_tab("/"), open_tab("/"))
  add_books(tab, [:bird])
  tab.click("We read these")
  other.click("We read these")
  other.click("Juno came")
  tab.click("Save the session")
  other.click("Save the session")
  expect saved_library(tab).sessions[12..].map(session => session.children.size) == [10, 9]
}

test "recording keeps a pick that another tab added while the form was open" {
  (tab, other) = (open_tab("/"), open_tab("/"))
  add_books(tab, [:bird])
  tab.click("We read these")
  add_books(other, [:turtle])
  tab.click("Save the session")
  expect saved_library(tab).sessions[12].books == ids_for([:bird])
  expect stacked(tab) == "Come Out, Turtle" and stacked(other) == "Come Out, Turtle"
}

test "a pick that's lent while the form is open is offered whenever it's off the form" {
  (tab, other) = (open_tab("/"), open_tab("/"))
  add_books(tab, [:bird])
  tab.click("We read these")
  lend(other, :bird)
  expect books_named(tab, "dialog .chip") == [:bird] and tab.count(css(".offers")) == 0
  tab.click("Remove: Little Bird, Big Wind")
  expect books_named(tab, ".offers button") == [:bird]
}

test "a book that's withdrawn while the form is open is recorded, and stays withdrawn" {
  set_time_limit(2m)
  (tab, other) = (open_tab("/"), open_tab("/"))
  add_books(tab, [:bird])
  tab.click("We read these")
  press_for(other, "Little Bird, Big Wind", "Withdraw")
  expect tab.is_visible("Remove: Little Bird, Big Wind (withdrawn)")
  tab.click("Save the session")
  expect look_up(tab, "bird") == "Little Bird, Big Wind Ada Finch E FIN Mar 1, 2027 Withdrawn"
  press_for(tab, "Little Bird, Big Wind", "Reinstate")
  expect text_of(tab, "#book-bird .tally") == "0 new · 10 returning"
}

// ## Correcting a session

test "a child who is taken off the register hasn't heard the book after all" {
  tab = open_tab("/")
  begin_session_correction(tab, "Jan 18, 2027")
  tab.click("Mia came")
  tab.click("Save the session")
  expect tab.count(css("tbody tr")) == 12
  tab.click("Find books")
  expect text_of(tab, "#book-cake .tally") == "8 new · 2 returning"
}

test "correcting an old session doesn't make it anyone's latest" {
  tab = open_tab("/")
  begin_session_correction(tab, "Dec 14, 2026")
  tab.click("Save the session")
  tab.click("Children")
  expect tab.texts(css("tbody tr")).has("Mia Chen Cat Says No 4 times Feb 22, 2027 12 28")
  tab.click("Find books")
  tab.click("About Panda's Big Yawn")
  expect text_of(tab, "dialog .is-rested :is(span, small)")
    == "Freya | Jan 11 | 2 times | Theo | Jan 11"
}

test "a session that's corrected goes after the others of its day, even if nothing was changed" {
  set_time_limit(2m)
  tab = open_tab("/")
  record(tab, [:bird])
  record(tab, [:turtle])
  tab.click("Past sessions")
  expect tab.texts(css(".book-tag"))[..2] == ["Little Bird, Big Wind", "Come Out, Turtle"]
  tab.click(in_row("Little Bird, Big Wind", "Correct Mar 1, 2027"))
  tab.click("Save the session")
  expect tab.texts(css(".book-tag"))[..2] == ["Come Out, Turtle", "Little Bird, Big Wind"]
}

// ## Correcting a session that has changed

test "a form that was left open doesn't undo another tab's correction or deletion" {
  (tab, other) = (open_tab("/"), open_tab("/"))
  begin_session_correction(tab, "Feb 22, 2027")
  other.click("Past sessions")
  if each(true, false) {
    other.click("Correct Feb 22, 2027")
    other.click("Mia came")
    other.click("Save the session")
  } else {
    other.click("Delete Feb 22, 2027")
  }

  sessions = saved_library(other).sessions
  tab.click("Juno came")
  tab.click("Save the session")
  expect saved_library(tab).sessions == sessions
  expect form_alert(tab).starts_with("This session was changed or deleted")
  expect tab.is_checked("Juno came")
}

test "another tab's order of ticks doesn't stop a correction, but its order of books does" {
  set_time_limit(2m)
  (tab, other) = (open_tab("/"), open_tab("/"))
  for it in [tab, other] { begin_session_correction(it, "Feb 22, 2027") }

  tab.click("Juno came")
  for step in ["Zuri came", "Zuri came", "Save the session"] { other.click(step) }
  tab.click("Save the session")
  expect saved_library(tab).sessions[11].children.size == 10
  for it in [tab, other] { it.click("Correct Feb 22, 2027") }
  other.click("Remove: Cat Says No")
  other.type("Books read", "cat says")
  other.click(role(:option, "Cat Says No"))
  other.click("Save the session")
  tab.click("Save the session")
  expect form_alert(tab).starts_with("This session was changed or deleted")
  expect saved_library(tab).sessions[11].books == ids_for([:dog, :bus, :apple, :cat])
}

// An old save may have a child who has left on a register, until that session is next saved.
test "a child who had already left is no change to a session, but one who leaves meanwhile is" {
  set_time_limit(2m)
  (tab, other) = (open_saved_tab(), open_tab("/"))

  // No method of the library can put such a child there, so its saved text is edited.
  library = saved_library(tab)
  register = json.encode(library.sessions[11].children)
  with_leaver = register.replace("]", ",{library.families[0].id}]")
  tab.store(:local, storage_key, json.encode(library).replace(register, with_leaver))
  other.reload()
  begin_session_correction(tab, "Feb 22, 2027")
  tab.click("Juno came")
  (steps, is_refused) = each(
    (["Past sessions", "Correct Feb 22, 2027", "Save the session"], false),
    (["Children", "Remove Mia", "Remove"], true),
  )
  for step in steps { other.click(step) }
  tab.click("Save the session")
  expect tab.is_visible(css("dialog")) == is_refused
  expect text_of(tab, "tbody tr:first-child").contains("Juno") == not is_refused
}

const session_changed =
  "This session was changed or deleted while the form was open. Cancel to see it."

test "a refused correction says so under any other problem, and is saved once the session is back" {
  (tab, other) = (open_tab("/"), open_tab("/"))
  begin_session_correction(tab, "Feb 22, 2027")
  delete_session(other, "Feb 22, 2027")
  tab.click("Save the session")
  expect form_alert(tab) == session_changed
  tab.type("Held on", "2027-03-02")
  expect form_alert(tab) == session_changed
  tab.click("Save the session")
  expect form_alert(tab) == "That day hasn't come yet."
  tab.type("Held on", "2027-02-23")
  tab.click("Save the session")
  expect form_alert(tab) == session_changed
  other.click("Undo")
  tab.click("Save the session")
  expect tab.count(css("dialog")) == 0 and tab.count(css("tbody tr")) == 12
  cells = tab.texts(css("tbody tr:first-child > *"))
  expect cells[0] == "Feb 23, 2027" and cells[3] == "9"
  expect text_of(tab, "tbody tr:first-child .book-tag")
    == "Cat Says No | Muddy, Muddy Dog | Room on the Red Bus? | One Red Apple, Two"
}

test "a refusal is back, with no save, as soon as the form has stopped asking for a book" {
  (tab, other) = (open_tab("/"), open_tab("/"))
  begin_session_correction(tab, "Jan 18, 2027")
  delete_session(other, "Jan 18, 2027")
  tab.click("Save the session")
  for book in [SampleBook.cake, :moon, :rainbow] { tab.click("Remove: {book.title}") }
  tab.click("Save the session")
  expect form_alert(tab) == "Add at least one book."
  tab.type("Books read", "turtle")
  tab.click(role(:option, "Come Out, Turtle"))
  expect form_alert(tab) == session_changed
  tab.click("Remove: Come Out, Turtle")
  expect form_alert(tab) == session_changed
}

// Cleared storage brings back the sample's sessions as she saw them, but not her books.
test "a correction that names a book that went with the storage is refused in the same words" {
  tab = open_tab("/")
  enter_book(tab, owl)
  begin_session_correction(tab, "Feb 22, 2027")
  tab.type("Books read", "owl")
  tab.click(role(:option, owl.title))
  tab.store(:local, storage_key, none, is_heard: false)
  tab.click("Save the session")
  expect form_alert(tab) == session_changed
  expect not text_of(tab, "tbody tr:first-child").contains(owl.title)
}

test "a refused correction saves the library as it is, if nothing was saved" {
  tab = open_tab("/")
  begin_session_correction(tab, "Feb 22, 2027")
  tab.click("Mia came")
  tab.click("Save the session")
  tab.click("Correct Feb 22, 2027")
  tab.store(:local, storage_key, none)
  tab.click("Save the session")
  expect form_alert(tab) == session_changed
  expect saved_library(tab).sessions == sample_library(today).sessions
}

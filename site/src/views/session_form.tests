import test_tabs { BrowserTab, css, in_row, open_tab, role }
import ../rules/book_entry { BookEntry }
import ../rules/helpers as rules { ids_for, in_days, today }
import ../rules/sample_books { SampleBook }
import ./helpers {
  add_books, begin_session_correction, change_elsewhere, enter_book, form_alert, lend,
  open_saved_tab, owl, replace_library, saved_library, stacked, take_back, text_of, titles_on,
}

with test_tabs

test "a recorded book is heard by those who came, and not by those who were only expected" {
  tab = open_tab("/")
  add_books(tab, [:bird])
  tab.click("We read these")
  tab.click("Juno came")
  tab.click("Layla came")
  tab.click("Save the session")
  expect stacked(tab) == ""
  expect titles_on(tab, :too_recent).contains("Little Bird, Big Wind")
  expect text_of(tab, "#book-bird .tally") == "1 new · 9 returning"
  tab.click("Everyone")
  expect text_of(tab, "#book-bird .tally") == "5 new · 10 returning"
}

test "a book that was swapped at the last minute is recorded in place of the planned one" {
  tab = open_tab("/")
  add_books(tab, [:bird])
  tab.click("We read these")
  tab.press_in("Books read", "backspace")
  tab.type("Books read", "turtle")
  tab.click(role(:option, "Come Out, Turtle"))
  tab.click("Save the session")
  expect text_of(tab, "#book-bird .tally") == "10 new · 0 returning"
  expect text_of(tab, "#book-turtle .tally") == "0 new · 10 returning"
}

test "a form that's refused or abandoned records nothing" {
  tab = open_tab("/")
  add_books(tab, [:bird])
  tab.click("We read these")
  tab.click("Juno came")
  tab.type("Held on", "{in_days(1)}")
  tab.click("Save the session")
  expect form_alert(tab) == "That day hasn't come yet."
  tab.press("escape")
  expect stacked(tab) == "Little Bird, Big Wind"
  expect text_of(tab, "#book-bird .tally") == "10 new · 0 returning"
  tab.click("We read these")
  expect tab.is_checked("Juno came")
}

test "a stack for a later day can't be recorded yet" {
  tab = open_tab("/")
  add_books(tab, [:bird])
  expect tab.is_visible("We read these")
  tab.type("Day", "{in_days(1)}")
  expect not tab.is_visible("We read these")
}

test "a story hour that's recorded late counts from the day that it was held" {
  tab = open_tab("/")
  add_books(tab, [:bird])
  tab.click("We read these")
  tab.type("Held on", "{in_days(-28)}")
  tab.click("Save the session")
  expect titles_on(tab, :ready).contains("Little Bird, Big Wind")
}

test "an afternoon story hour leaves the morning's in the history" {
  tab = open_tab("/")
  for book in [SampleBook.bird, :turtle] {
    add_books(tab, [book])
    tab.click("We read these")
    if book == :turtle { tab.click("Juno came") }
    tab.click("Save the session")
  }

  tab.reload()
  expect text_of(tab, "#book-bird .tally") == "0 new · 10 returning"
  expect text_of(tab, "#book-turtle .tally") == "1 new · 9 returning"
  tab.click("Past sessions")
  expect tab.count(css("tbody tr")) == 14
  tab.click(in_row("Come Out, Turtle", "Delete Mar 1, 2027"))
  expect tab.count(css("tbody tr")) == 13
  expect text_of(tab, "tbody tr:first-child .book-tag") == "Little Bird, Big Wind"
}

test "a form whose books and children have all gone, by another tab's doing, records nothing" {
  (tab, other) = (open_tab("/"), open_tab("/"))
  add_books(tab, [:bird])
  tab.click("We read these")
  replace_library(other, :sample)
  tab.click("Save the session")
  expect form_alert(tab) == "Add at least one book."
  tab.type("Books read", "turtle")
  tab.click(role(:option, "Come Out, Turtle"))
  tab.click("Save the session")
  expect form_alert(tab) == "Tick at least one child."
  expect saved_library(tab).sessions.size == 12
}

test "two tabs that have the form open at once each record a session of their own" {
  (tab, other) = (open_tab("/"), open_tab("/"))
  add_books(tab, [:bird])
  tab.click("We read these")
  other.click("We read these")
  other.click("Juno came")
  tab.click("Save the session")
  other.click("Save the session")
  expect saved_library(tab).sessions[12..].map(session => session.children.size) == [10, 9]
}

test "a pick that was set aside for a loan isn't recorded as read unless she says so" {
  tab = open_tab("/")
  add_books(tab, [:turtle, :bird])
  lend(tab, :turtle)
  tab.click("We read these")
  tab.click("Save the session")
  expect text_of(tab, "#book-bird .tally") == "0 new · 10 returning"
  expect text_of(tab, "#book-turtle .tally") == "10 new · 0 returning"
}

test "a title that's typed but not picked isn't dropped from the session" {
  tab = open_tab("/")
  add_books(tab, [:bird])
  tab.click("We read these")
  tab.type("Books read", "Come Out, Turtle")
  tab.press_in("Save the session", "enter")
  expect saved_library(tab).sessions.size == 12
  expect form_alert(tab) == "Pick “Come Out, Turtle” from the list, or clear it."
  tab.type("Books read", "turtle")
  tab.click(role(:option, "Come Out, Turtle"))
  tab.click("Save the session")
  expect saved_library(tab).sessions[12].books == ids_for([:bird, :turtle])
}

test "either form is saved just when no title is left in its field, however it's sent" {
  set_time_limit(5m)
  tab = open_tab("/")
  add_books(tab, [:bird])
  if each(true, false) {
    tab.click("We read these")
  } else {
    begin_session_correction(tab, "Feb 22, 2027")
  }

  typed = each(" ", "turt", "tutle")
  tab.type("Books read", typed)
  tab.press_in(each("Save the session", "Held on"), "enter")
  expect tab.is_visible(css("dialog")) == not typed.is_blank()
}

test "a book that was read and then lent goes on the form with one press" {
  tab = open_tab("/")
  add_books(tab, [:bird, :rabbit, :turtle])
  lend(tab, :bird)
  tab.click("We read these")
  expect books_named(tab, "dialog .chip") == [:rabbit, :turtle]
  expect books_named(tab, ".offers button") == [:bird]
  expect tab.value("Held on") == "2027-03-01"
  tab.click("Add to books read: Little Bird, Big Wind")
  tab.click("Save the session")
  expect saved_library(tab).sessions[12].books == ids_for([:rabbit, :turtle, :bird])
  expect text_of(tab, "#book-bird .tally") == "0 new · 10 returning"
  expect text_of(tab, "#book-bird .loan") == "On loan · due Mar 15"
  expect stacked(tab) == "" and tab.count(css(".set-aside")) == 0
}

test "a story hour can be recorded when every pick is set aside, and canceling changes nothing" {
  tab = open_tab("/")
  add_books(tab, [:bird])
  lend(tab, :bird)
  expect tab.is_disabled("Print the stack")
  tab.click("We read these")
  tab.click("Save the session")
  expect form_alert(tab) == "Add at least one book."
  tab.click("Add to books read: Little Bird, Big Wind")
  tab.click("Cancel")
  expect saved_library(tab).sessions.size == 12 and stacked(tab) == ""
  expect tab.is_visible("Dismiss Little Bird, Big Wind")
}

fn books_named(tab: BrowserTab, selector: Str) -> List<SampleBook> {
  tab.texts(css(selector))
    .flat_map(text => SampleBook.all.filter(book => text.contains(book.title)))
}

test "whichever picks are lent, the form names each once, and a press changes only the form" {
  set_time_limit(2m)
  tab = open_tab("/")
  picks = [SampleBook.turtle, :bird, :rabbit]
  add_books(tab, picks)
  var kept = List<SampleBook>(), lent = List<SampleBook>()
  for book in picks {
    if each(true, false) { lent.push(book) } else { kept.push(book) }
  }

  for book in lent { lend(tab, book) }
  before = saved_library(tab)
  tab.click("We read these")
  for pressed in 0..=lent.size {
    expect books_named(tab, "dialog .chip") == kept + lent[..pressed]
    expect books_named(tab, ".offers button") == lent[pressed..]
    expect saved_library(tab) == before
    if lent.get(pressed) is some(book) { tab.click("Add to books read: {book.title}") }
  }

  tab.click("Save the session")
  expect saved_library(tab).sessions[12].books == ids_for(kept + lent)
  expect saved_library(tab).loans == before.loans
}

test "a pick that's lent while the form is open is offered whenever it's off the form" {
  (tab, other) = (open_tab("/"), open_tab("/"))
  add_books(tab, [:bird])
  tab.click("We read these")
  lend(other, :bird)
  expect books_named(tab, "dialog .chip") == [:bird] and tab.count(css(".offers")) == 0
  tab.click("Remove: Little Bird, Big Wind")
  expect books_named(tab, ".offers button") == [:bird]
}

test "a pick that's set aside isn't offered for a later day's plan, or in a correction" {
  tab = open_tab("/")
  expect not tab.is_visible("We read these")
  add_books(tab, [:bird])
  lend(tab, :bird)
  tab.type("Day", "{in_days(1)}")
  expect not tab.is_visible("We read these")
  begin_session_correction(tab, "Feb 22, 2027")
  expect not tab.has_text(css("dialog"), "Little Bird, Big Wind")
}

test "a double click on an offer adds that book once, and touches nothing else" {
  set_time_limit(2m)
  tab = open_tab("/")
  add_books(tab, [:bird, :turtle])
  lend(tab, :bird)
  lend(tab, :turtle)
  tab.click("We read these")

  // Asking for the layout moves the test to Chromium, where the form shifts under the pointer.
  _ = tab.bounding_box(css(".offers"))
  tab.double_click("Add to books read: Little Bird, Big Wind")
  expect books_named(tab, "dialog .chip") == [:bird]
  tab.double_click("Add to books read: Come Out, Turtle")
  expect books_named(tab, "dialog .chip") == [:bird, :turtle]
  expect tab.count(css(".attendance :checked")) == 10
}

test "the picks that weren't read stay, in order, even one that's set aside" {
  tab = open_tab("/")
  add_books(tab, [:bird, :rabbit, :turtle])
  lend(tab, :bird)
  tab.click("We read these")
  tab.click("Remove: Come Out, Turtle")
  tab.click("Save the session")
  expect saved_library(tab).sessions[12].books == ids_for([:rabbit])
  expect stacked(tab) == "Come Out, Turtle"
  expect tab.is_visible("Dismiss Little Bird, Big Wind")
  expect text_of(tab, "#book-bird .tally") == "10 new · 0 returning"
  expect text_of(tab, "#book-turtle .tally") == "10 new · 0 returning"
  take_back(tab, :bird)
  expect stacked(tab) == "Little Bird, Big Wind | Come Out, Turtle"
}

test "recording keeps a pick that another tab added while the form was open" {
  (tab, other) = (open_tab("/"), open_tab("/"))
  add_books(tab, [:bird])
  tab.click("We read these")
  add_books(other, [:turtle])
  tab.click("Save the session")
  expect saved_library(tab).sessions[12].books == ids_for([:bird])
  expect stacked(tab) == "Come Out, Turtle" and stacked(other) == "Come Out, Turtle"
}

test "the form stops asking for a book once it has one, but goes on about anything else" {
  tab = open_tab("/")
  add_books(tab, [:bird])
  lend(tab, :bird)
  tab.click("We read these")
  (days_ahead, before, after) = each(
    (0, "Add at least one book.", ""),
    (1, "That day hasn't come yet.", "That day hasn't come yet."),
  )
  tab.type("Held on", "{in_days(days_ahead)}")
  tab.click("Save the session")
  expect form_alert(tab) == before
  if each(true, false) {
    tab.click("Add to books read: Little Bird, Big Wind")
  } else {
    tab.type("Books read", "turtle")
    tab.click(role(:option, "Come Out, Turtle"))
  }

  expect form_alert(tab) == after
}

const no_such_book = "No book has that title."
const already_there = "That book is already there."

test "a title that's already on either form is called that, and doesn't stop the save" {
  tab = open_tab("/")
  begin_session_correction(tab, "Feb 22, 2027")
  tab.click("Mia came")
  tab.type("Books read", "cat says no")
  expect tab.is_visible(already_there) and not tab.is_visible(no_such_book)
  tab.click("Save the session")
  corrected = saved_library(tab).sessions[11]
  expect corrected.books == ids_for([:cat, :dog, :bus, :apple]) and corrected.children.size == 8
  tab.click("Find books")
  add_books(tab, [:bird])
  tab.click("We read these")
  tab.type("Books read", "little bird")
  expect tab.is_visible(already_there)
  tab.click("Save the session")
  expect saved_library(tab).sessions[12..].map(session => session.books) == [ids_for([:bird])]
}

test "text that matches no book, or one that isn't on the form, stops the save" {
  tab = open_saved_tab()
  before = saved_library(tab)
  begin_session_correction(tab, "Feb 22, 2027")
  tab.click("Mia came")
  (typed, offered) = each(("Cat Says Nope", ""), ("red", "Not Scared at All | Ten Tired Stars"))
  tab.type("Books read", typed)
  expect text_of(tab, "[role=option]") == offered
  expect tab.is_visible(no_such_book) == offered.is_empty() and not tab.is_visible(already_there)
  tab.click("Save the session")
  expect form_alert(tab) == "Pick “{typed}” from the list, or clear it."
  expect saved_library(tab) == before
}

test "whatever is typed, either form says what's true of it, and stops just if a book may be missing" {
  set_time_limit(5m)
  tab = open_saved_tab()
  on_form = [SampleBook.bird, :boat, :cat, :bus, :apple]
  change_elsewhere(tab, it => {
    it.add_session(today, ids_for(on_form), [])
    for book in ids_for(on_form) { it.add_to_stack(book, today) }
  })

  for step in each(["We read these"], ["Past sessions", "Correct Mar 1, 2027"]) { tab.click(step) }

  // A save that gets past the typed text stops at this day, so the form stays open for the next.
  tab.type("Held on", "{in_days(1)}")
  titles = [SampleBook.cat, :boat, :turtle].map(book => book.title)
  words = on_form.flat_map(book => book.title.split(' ').list().map(word => "{word}"))
  for typed in titles + words + ["CAT SAYS", "ittle b", "Cat Says Nope", "Tom Okada"] {
    matches = SampleBook.all.filter(book => book.title.lower_ascii().contains(typed.lower_ascii()))
    missing = matches.filter(book => not on_form.has(book))
    is_there = not matches.is_empty() and missing.is_empty()
    tab.type("Books read", typed)
    expect books_named(tab, "[role=option]") == missing
    expect tab.has_text(css("dialog"), no_such_book) == matches.is_empty()
    expect tab.has_text(css("dialog"), "already there") == is_there
    tab.press_in("Save the session", "enter")
    expect form_alert(tab)
      == if is_there {
        "That day hasn't come yet."
      } else {
        "Pick “{typed}” from the list, or clear it."
      }
  }
}

test "a typed title counts as there only while all its books are on the form" {
  set_time_limit(2m)
  tab = open_tab("/")
  enter_book(tab, BookEntry { ..owl, title: "Cat Says No" })
  begin_session_correction(tab, "Feb 22, 2027")
  tab.type("Books read", "cat says no")
  tab.click(role(:option, "Cat Says No by Ana Núñez"))
  tab.type("Books read", "cat says no")
  expect tab.is_visible("Those books are already there.")
  tab.click("Remove: Cat Says No by Tom Okada")
  tab.press_in("Save the session", "enter")
  expect form_alert(tab) == "Pick “cat says no” from the list, or clear it."
}

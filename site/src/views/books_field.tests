import test_tabs { css, open_tab, role }
import ../rules/book_entry { BookEntry }
import ../rules/helpers as rules { ids_for, in_days, today }
import ../rules/sample_books { SampleBook }
import ./helpers {
  add_books, begin_session_correction, books_named, change_elsewhere, enter_book, form_alert,
  open_saved_tab, owl, press_for, saved_library, text_of,
}

with test_tabs

const no_such_book = "No book has that title."
const already_there = "That book is already there."

test "both session forms offer a withdrawn book, and mark it" {
  set_time_limit(2m)
  tab = open_tab("/")
  press_for(tab, "Come Out, Turtle", "Withdraw")
  steps =
    each(["Add to stack: Cat Says No", "We read these"], ["Past sessions", "Correct Feb 22, 2027"])
  for step in steps { tab.click(step) }
  tab.type("Books read", "turtle")
  tab.click(role(:option, "Come Out, Turtle (withdrawn)"))
  tab.click("Save the session")
  tab.click("Past sessions")
  expect text_of(tab, "tbody tr:first-child .book-tag:last-child") == "Come Out, Turtle"
}

test "a title with a stray space is found on the session form as it's shown" {
  tab = open_tab("/")
  enter_book(tab, BookEntry { ..owl, title: "Owl  Counts" })
  begin_session_correction(tab, "Feb 22, 2027")
  tab.type("Books read", "owl counts")
  expect text_of(tab, "[role=option]") == "Owl Counts"
}

// ## A title that's typed but not picked

test "a title that's typed but not picked isn't dropped from the session" {
  tab = open_tab("/")
  add_books(tab, [:bird])
  tab.click("We read these")
  tab.type("Books read", "Come Out, Turtle")
  tab.press_in("Save the session", "enter")
  expect saved_library(tab).sessions.size == 12
  expect form_alert(tab) == "Pick “Come Out, Turtle” from the list, or clear it."
  tab.type("Books read", "turtle")
  tab.click(role(:option, "Come Out, Turtle"))
  tab.click("Save the session")
  expect saved_library(tab).sessions[12].books == ids_for([:bird, :turtle])
}

test "either form is saved just when no title is left in its field, however it's sent" {
  set_time_limit(5m)
  tab = open_tab("/")
  add_books(tab, [:bird])
  if each(true, false) {
    tab.click("We read these")
  } else {
    begin_session_correction(tab, "Feb 22, 2027")
  }

  typed = each(" ", "turt", "tutle")
  tab.type("Books read", typed)
  tab.press_in(each("Save the session", "Held on"), "enter")
  expect tab.is_visible(css("dialog")) == not typed.is_blank()
}

test "text that matches no book, or one that isn't on the form, stops the save" {
  tab = open_saved_tab()
  before = saved_library(tab)
  begin_session_correction(tab, "Feb 22, 2027")
  tab.click("Mia came")
  (typed, offered) = each(("Cat Says Nope", ""), ("red", "Not Scared at All | Ten Tired Stars"))
  tab.type("Books read", typed)
  expect text_of(tab, "[role=option]") == offered
  expect tab.is_visible(no_such_book) == offered.is_empty() and not tab.is_visible(already_there)
  tab.click("Save the session")
  expect form_alert(tab) == "Pick “{typed}” from the list, or clear it."
  expect saved_library(tab) == before
}

test "a title that's already on either form is called that, and doesn't stop the save" {
  tab = open_tab("/")
  begin_session_correction(tab, "Feb 22, 2027")
  tab.click("Mia came")
  tab.type("Books read", "cat says no")
  expect tab.is_visible(already_there) and not tab.is_visible(no_such_book)
  tab.click("Save the session")
  corrected = saved_library(tab).sessions[11]
  expect corrected.books == ids_for([:cat, :dog, :bus, :apple]) and corrected.children.size == 8
  tab.click("Find books")
  add_books(tab, [:bird])
  tab.click("We read these")
  tab.type("Books read", "little bird")
  expect tab.is_visible(already_there)
  tab.click("Save the session")
  expect saved_library(tab).sessions[12..].map(session => session.books) == [ids_for([:bird])]
}

test "a typed title counts as there only while all its books are on the form" {
  set_time_limit(2m)
  tab = open_tab("/")
  enter_book(tab, BookEntry { ..owl, title: "Cat Says No" })
  begin_session_correction(tab, "Feb 22, 2027")
  tab.type("Books read", "cat says no")
  tab.click(role(:option, "Cat Says No by Ana Núñez"))
  tab.type("Books read", "cat says no")
  expect tab.is_visible("Those books are already there.")
  tab.click("Remove: Cat Says No by Tom Okada")
  tab.press_in("Save the session", "enter")
  expect form_alert(tab) == "Pick “cat says no” from the list, or clear it."
}

test "whatever is typed, either form says what's true of it, and stops just if a book may be missing" {
  set_time_limit(5m)
  tab = open_saved_tab()
  on_form = [SampleBook.bird, :boat, :cat, :bus, :apple]
  change_elsewhere(tab, it => {
    it.add_session(today, ids_for(on_form), [])
    for book in ids_for(on_form) { it.add_to_stack(book, today) }
  })

  for step in each(["We read these"], ["Past sessions", "Correct Mar 1, 2027"]) { tab.click(step) }

  // A save that gets past the typed text stops at this day, so the form stays open for the next.
  tab.type("Held on", "{in_days(1)}")
  titles = [SampleBook.cat, :boat, :turtle].map(book => book.title)
  words = on_form.flat_map(book => book.title.split(' ').list().map(word => "{word}"))
  for typed in titles + words + ["CAT SAYS", "ittle b", "Cat Says Nope", "Tom Okada"] {
    matches = SampleBook.all.filter(book => book.title.lower_ascii().contains(typed.lower_ascii()))
    missing = matches.filter(book => not on_form.has(book))
    is_there = not matches.is_empty() and missing.is_empty()
    tab.type("Books read", typed)
    expect books_named(tab, "[role=option]") == missing
    expect tab.has_text(css("dialog"), no_such_book) == matches.is_empty()
    expect tab.has_text(css("dialog"), "already there") == is_there
    tab.press_in("Save the session", "enter")
    expect form_alert(tab)
      == if is_there {
        "That day hasn't come yet."
      } else {
        "Pick “{typed}” from the list, or clear it."
      }
  }
}

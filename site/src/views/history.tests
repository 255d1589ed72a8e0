import json
import test_tabs { BoundingBox, css, in_row, open_tab, role }
import ../rules/helpers as rules { ids_for, today }
import ../rules/sample { sample_library }
import ../rules/sample_books { SampleBook }
import ./helpers {
  begin_session_correction, delete_session, enter_book, form_alert, open_saved_tab, owl, record,
  remove_child, replace_library, saved_library, storage_key, text_of,
}

with test_tabs

test "the latest session comes first, with its books and its children" {
  tab = open_tab("/")
  tab.click("Past sessions")
  expect tab.count(css("tbody tr")) == 12
  expect text_of(tab, "tbody tr:first-child .book-tag")
    == "Cat Says No | Muddy, Muddy Dog | Room on the Red Bus? | One Red Apple, Two"
  cells = tab.texts(css("tbody tr:first-child > *"))
  expect cells[0] == "Feb 22, 2027" and cells[3] == "9"
  expect cells[2] == "Zuri, Ollie, Mia, Layla, Anya, Rohan, Theo, Sofía, Nico"
}

test "a search finds the sessions that have both a child and a book" {
  tab = open_tab("/")
  tab.click("Past sessions")
  tab.type(css(".ledger header input"), "pip panda")
  expect text_of(tab, "tbody tr > :first-child") == "Feb 15, 2027"
}

test "a child who is taken off the register hasn't heard the book after all" {
  tab = open_tab("/")
  begin_session_correction(tab, "Jan 18, 2027")
  tab.click("Mia came")
  tab.click("Save the session")
  expect tab.count(css("tbody tr")) == 12
  tab.click("Find books")
  expect text_of(tab, "#book-cake .tally") == "8 new · 2 returning"
}

test "a deleted session stops counting, and Undo brings it back" {
  tab = open_tab("/")
  delete_session(tab, "Jan 18, 2027")
  tab.click("Find books")
  expect text_of(tab, "#book-cake .tally") == "10 new · 0 returning"
  tab.click("Undo")
  expect text_of(tab, "#book-cake .tally") == "7 new · 3 returning"
}

test "Undo doesn't bring back the attendance of a child who was removed meanwhile" {
  tab = open_tab("/")
  delete_session(tab, "Feb 22, 2027")
  remove_child(tab, "Mia")
  tab.click("Undo")
  restored = saved_library(tab).sessions[11]
  expect "{restored.day}" == "2027-02-22" and restored.children.size == 8
}

test "an Undo after starting over replaces no session, and gives nobody another's history" {
  tab = open_tab("/")
  record(tab, [:bird])
  delete_session(tab, "Mar 1, 2027")
  replace_library(tab, :sample)
  tab.click("Find books")
  record(tab, [:turtle])
  tab.click("Undo")
  expect text_of(tab, "#book-turtle .tally") == "0 new · 10 returning"
  expect text_of(tab, "#book-bird .tally") == "10 new · 0 returning"
}

test "correcting an old session doesn't make it anyone's latest" {
  tab = open_tab("/")
  begin_session_correction(tab, "Dec 14, 2026")
  tab.click("Save the session")
  tab.click("Children")
  expect tab.texts(css("tbody tr")).has("Mia Chen Cat Says No 4 times Feb 22, 2027 12 28")
  tab.click("Find books")
  tab.click("About Panda's Big Yawn")
  expect text_of(tab, "dialog .is-rested :is(span, small)")
    == "Freya | Jan 11 | 2 times | Theo | Jan 11"
}

test "a session that's corrected goes after the others of its day, even if nothing was changed" {
  set_time_limit(2m)
  tab = open_tab("/")
  record(tab, [:bird])
  record(tab, [:turtle])
  tab.click("Past sessions")
  expect tab.texts(css(".book-tag"))[..2] == ["Little Bird, Big Wind", "Come Out, Turtle"]
  tab.click(in_row("Little Bird, Big Wind", "Correct Mar 1, 2027"))
  tab.click("Save the session")
  expect tab.texts(css(".book-tag"))[..2] == ["Come Out, Turtle", "Little Bird, Big Wind"]
}

test "a form that was left open doesn't undo another tab's correction or deletion" {
  (tab, other) = (open_tab("/"), open_tab("/"))
  begin_session_correction(tab, "Feb 22, 2027")
  other.click("Past sessions")
  if each(true, false) {
    other.click("Correct Feb 22, 2027")
    other.click("Mia came")
    other.click("Save the session")
  } else {
    other.click("Delete Feb 22, 2027")
  }

  sessions = saved_library(other).sessions
  tab.click("Juno came")
  tab.click("Save the session")
  expect saved_library(tab).sessions == sessions
  expect form_alert(tab).starts_with("This session was changed or deleted")
  expect tab.is_checked("Juno came")
}

const session_changed =
  "This session was changed or deleted while the form was open. Cancel to see it."

test "a refused correction says so under any other problem, and is saved once the session is back" {
  (tab, other) = (open_tab("/"), open_tab("/"))
  begin_session_correction(tab, "Feb 22, 2027")
  delete_session(other, "Feb 22, 2027")
  tab.click("Save the session")
  expect form_alert(tab) == session_changed
  tab.type("Held on", "2027-03-02")
  expect form_alert(tab) == session_changed
  tab.click("Save the session")
  expect form_alert(tab) == "That day hasn't come yet."
  tab.type("Held on", "2027-02-23")
  tab.click("Save the session")
  expect form_alert(tab) == session_changed
  other.click("Undo")
  tab.click("Save the session")
  expect tab.count(css("dialog")) == 0 and tab.count(css("tbody tr")) == 12
  cells = tab.texts(css("tbody tr:first-child > *"))
  expect cells[0] == "Feb 23, 2027" and cells[3] == "9"
  expect text_of(tab, "tbody tr:first-child .book-tag")
    == "Cat Says No | Muddy, Muddy Dog | Room on the Red Bus? | One Red Apple, Two"
}

test "a refusal is back, with no save, as soon as the form has stopped asking for a book" {
  (tab, other) = (open_tab("/"), open_tab("/"))
  begin_session_correction(tab, "Jan 18, 2027")
  delete_session(other, "Jan 18, 2027")
  tab.click("Save the session")
  for book in [SampleBook.cake, :moon, :rainbow] { tab.click("Remove: {book.title}") }
  tab.click("Save the session")
  expect form_alert(tab) == "Add at least one book."
  tab.type("Books read", "turtle")
  tab.click(role(:option, "Come Out, Turtle"))
  expect form_alert(tab) == session_changed
  tab.click("Remove: Come Out, Turtle")
  expect form_alert(tab) == session_changed
}

// Cleared storage brings back the sample's sessions as she saw them, but not her books.
test "a correction that names a book that went with the storage is refused in the same words" {
  tab = open_tab("/")
  enter_book(tab, owl)
  begin_session_correction(tab, "Feb 22, 2027")
  tab.type("Books read", "owl")
  tab.click(role(:option, owl.title))
  tab.store(:local, storage_key, none, is_heard: false)
  tab.click("Save the session")
  expect form_alert(tab) == session_changed
  expect not text_of(tab, "tbody tr:first-child").contains(owl.title)
}

test "a refused correction saves the library as it is, if nothing was saved" {
  tab = open_tab("/")
  begin_session_correction(tab, "Feb 22, 2027")
  tab.click("Mia came")
  tab.click("Save the session")
  tab.click("Correct Feb 22, 2027")
  tab.store(:local, storage_key, none)
  tab.click("Save the session")
  expect form_alert(tab) == session_changed
  expect saved_library(tab).sessions == sample_library(today).sessions
}

test "an Undo doesn't write over a session that's there again" {
  tab = open_tab("/")
  delete_session(tab, "Feb 22, 2027")

  // Clearing the storage brings the sample's sessions back.
  tab.store(:local, storage_key, none)
  tab.click("Correct Feb 22, 2027")
  tab.click("Mia came")
  tab.click("Save the session")
  tab.click("Undo")
  expect saved_library(tab).sessions[11].children.size == 8
}

test "an Undo from before starting over, in either tab, adds no session and says why" {
  tab = open_tab("/")
  actor = if each(true, false) { tab } else { open_tab("/") }
  delete_session(tab, "Feb 22, 2027")
  replace_library(actor, :sample)
  tab.click("Undo")
  expect tab.count(css("tbody tr")) == 12
  on_that_day = saved_library(tab).sessions.filter(session => "{session.day}" == "2027-02-22")
  expect on_that_day.map(session => session.children.size) == [9]
  expect text_of(tab, ".toast").contains("the library has started over")
}

test "Undo still brings back a session whose only child has been removed" {
  tab = open_tab("/")
  tab.click("No one")
  tab.click("Kim")
  record(tab, [:bird])
  delete_session(tab, "Mar 1, 2027")
  remove_child(tab, "Juno")
  tab.click("Undo")
  restored = saved_library(tab).sessions[12]
  expect restored.books == ids_for([:bird]) and restored.children.is_empty()
}

// Whether the button is tall enough for a thumb, below all the cells, and as wide as they are.
fn has_last_line(button: BoundingBox, cells: [BoundingBox]) -> Bool {
  button.height >= 44 and cells.all(cell => {
    cell.y + cell.height <= button.y
      and button.x <= cell.x
      and cell.x + cell.width <= button.x + button.width
  })
}

test "from 320 to 480 px, each card ends with Read these again alone, and its titles have room" {
  set_time_limit(2m)
  tab = open_tab("/")

  // This session's card holds as little as one can. It goes above Feb 22's.
  tab.click("No one")
  tab.click("Kim")
  record(tab, [:cat])
  tab.click("Past sessions")
  for width in List.filled_by(33, i => 320 + 5 * i) + [412] {
    tab.resize(width, 740)
    (buttons, days, books, children, changes) = (
      tab.bounding_boxes(css(".read-again")),
      tab.bounding_boxes(css("tbody tr > :nth-child(1)")),
      tab.bounding_boxes(css("tbody tr > :nth-child(2)")),
      tab.bounding_boxes(css("tbody tr > :nth-child(3)")),
      tab.bounding_boxes(css("tbody tr > :last-child")),
    )
    expect buttons.size == 13 and not tab.overflows_horizontally(css("html"))
    for i, button in buttons {
      expect has_last_line(button, [days[i], books[i], children[i], changes[i]])
    }

    // A title is 23 px tall on one line, 40 on two and 57 on three.
    titles = tab.bounding_boxes(css("tbody tr:nth-child(2) .book-tag"))
    expect titles.size == 4 and (width < 360 or titles.all(title => title.height < 50))
  }
}

test "another tab's order of ticks doesn't stop a correction, but its order of books does" {
  set_time_limit(2m)
  (tab, other) = (open_tab("/"), open_tab("/"))
  for it in [tab, other] { begin_session_correction(it, "Feb 22, 2027") }

  tab.click("Juno came")
  for step in ["Zuri came", "Zuri came", "Save the session"] { other.click(step) }
  tab.click("Save the session")
  expect saved_library(tab).sessions[11].children.size == 10
  for it in [tab, other] { it.click("Correct Feb 22, 2027") }
  other.click("Remove: Cat Says No")
  other.type("Books read", "cat says")
  other.click(role(:option, "Cat Says No"))
  other.click("Save the session")
  tab.click("Save the session")
  expect form_alert(tab).starts_with("This session was changed or deleted")
  expect saved_library(tab).sessions[11].books == ids_for([:dog, :bus, :apple, :cat])
}

// An old save may have a child who has left on a register, until that session is next saved.
test "a child who had already left is no change to a session, but one who leaves meanwhile is" {
  set_time_limit(2m)
  (tab, other) = (open_saved_tab(), open_tab("/"))

  // No method of the library can put such a child there, so its saved text is edited.
  library = saved_library(tab)
  register = json.encode(library.sessions[11].children)
  with_leaver = register.replace("]", ",{library.families[0].id}]")
  tab.store(:local, storage_key, json.encode(library).replace(register, with_leaver))
  other.reload()
  begin_session_correction(tab, "Feb 22, 2027")
  tab.click("Juno came")
  (steps, is_refused) = each(
    (["Past sessions", "Correct Feb 22, 2027", "Save the session"], false),
    (["Children", "Remove Mia", "Remove"], true),
  )
  for step in steps { other.click(step) }
  tab.click("Save the session")
  expect tab.is_visible(css("dialog")) == is_refused
  expect text_of(tab, "tbody tr:first-child").contains("Juno") == not is_refused
}

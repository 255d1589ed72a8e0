import test_tabs { BoundingBox, BrowserTab, css, open_tab, wait }
import ../rules/helpers as rules { id_for, ids_for, in_days, today }
import ../rules/loans { Loan }
import ../rules/plan { Plan }
import ../rules/sample_books { SampleBook }
import ./helpers {
  add_books, begin_book_correction, begin_session_correction, change_elsewhere, lend, message,
  open_saved_tab, press_for, read_again, record, saved_library, stacked, text_of,
}

with test_tabs

const feb_22 = "Cat Says No | Muddy, Muddy Dog | Room on the Red Bus? | One Red Apple, Two"
const agree = "Replace my stack"

fn open_screen(tab: BrowserTab) -> Text { text_of(tab, "[role=tab][aria-selected=true]") }

fn tallies(tab: BrowserTab) -> List<Text> {
  tab.texts(css(".spine small")).filter_map(text => text.cut_text(" min · ").1)
}

// ## The stack that it makes

test "with nothing picked, a session's books become the stack at once, and are saved" {
  tab = open_tab("/")
  read_again(tab, "Feb 22, 2027")
  expect tab.count(css("dialog")) == 0 and open_screen(tab) == "Find books"
  expect message(tab) == "Stacked 4 books from Feb 22, 2027."
  expect stacked(tab) == feb_22 and text_of(tab, ".total") == "4 books · 13 minutes"
  expect tallies(tab) == List.filled(4, "1 new · 9 returning")
  expect tab.texts(css(".verdict li")).count(it => it.ends_with("could use a longer rest.")) == 4
  expect text_of(tab, ".themes [aria-pressed=true]") == "Animals"
  expect saved_library(tab).sessions.size == 12
  tab.reload()
  expect stacked(tab) == feb_22
}

test "the rest of her plan stays, and the printout is for its day and its children" {
  tab = open_tab("/")
  for label in ["No one", "Eriksen", "Ivanov", "Kim", "Bedtime"] { tab.click(label) }
  tab.type("Day", "2027-03-04")
  tab.type("Reading time", "Up to 3 min")
  before = saved_library(tab).plan
  read_again(tab, "Feb 15, 2027")
  expect Plan { ..saved_library(tab).plan, picks: before.picks } == before
  expect tab.value("Day") == "2027-03-04"
    and text_of(tab, ".themes [aria-pressed=true]") == "Bedtime"
  tab.set_printing(true)
  expect text_of(tab, ".printout h1") == "Story hour, Thursday, March 4, 2027"
  expect text_of(tab, ".register li") == "Freya | Nina | Juno"
  expect tab.texts(css(".printout ol :is(h2, p:not(.cue))")) == [
    "1. Muddy, Muddy Dog",
    "Kit Harlow · 4 min · 1 new · 2 returning",
    "2. My Loud, Loud Day",
    "Femi Cole · 3 min · 1 new · 2 returning",
    "3. The Pancake Truck",
    "Dot Mabry · 4 min · 3 new · 0 returning",
    "4. Panda's Big Yawn",
    "Mei Zhou · 3 min · 1 new · 2 returning",
  ]
}

test "the stack is rearranged and recorded like any other, and the old session stays as it was" {
  tab = open_tab("/")
  read_again(tab, "Dec 21, 2026")
  expect stacked(tab).starts_with("Tap, Tap, Who's In? |")
  expect tallies(tab)[0] == "1 new · 9 returning"
  tab.press_in(css(".pile li:first-child > button"), "space")
  for key in ["down", "down", "down", "space"] { tab.press(key) }
  tab.click("We read these")
  tab.click("Save the session")
  expect stacked(tab) == "" and text_of(tab, "#book-egg .tally") == "0 new · 10 returning"
  sessions = saved_library(tab).sessions
  expect sessions.size == 13 and sessions[12].books[3] == id_for(:egg)
  expect "{sessions[2].day}" == "2026-12-21"
  expect sessions[2].books[0] == id_for(:egg) and sessions[2].children.size == 8
}

test "a corrected session gives its books as they are now, however long they take" {
  tab = open_tab("/")
  begin_book_correction(tab, "Cat Says No")
  tab.type("Title", "Cat Says Maybe")
  tab.type("Minutes", "19")
  tab.click("Save the book")
  tab.click("Close")
  begin_session_correction(tab, "Jan 25, 2027")
  for title in ["Tap, Tap, Who's In?", "Stir the Soup", "Bath Before Bed"] {
    tab.click("Remove: {title}")
  }

  tab.click("Save the session")
  read_again(tab, "Jan 25, 2027")
  expect message(tab) == "Stacked 1 book from Jan 25, 2027."
  expect stacked(tab) == "Cat Says Maybe" and text_of(tab, ".total") == "1 book · 19 minutes"
  expect tab.is_visible("That's over 18 minutes. Plan a wiggle break.")
}

test "with the storage full, the books are stacked under the warning, and can be saved later" {
  tab = open_tab("/")
  tab.set_storage_full(true)
  read_again(tab, "Feb 22, 2027")
  expect stacked(tab) == feb_22
  expect text_of(tab, ".saving").starts_with("Your latest changes aren't saved.")
  tab.set_storage_full(false)
  tab.click("Try saving again")
  tab.reload()
  expect stacked(tab) == feb_22
}

// ## The question

test "her picks are replaced only once she agrees" {
  tab = open_tab("/")
  add_books(tab, [:bird, :turtle])
  before = saved_library(tab)
  read_again(tab, "Jan 4, 2027")
  each(tab.click("Cancel"), tab.press("escape"))
  expect open_screen(tab) == "Past sessions" and tab.count(css(".toast")) == 0
  expect saved_library(tab) == before
  tab.click("Find books")
  expect stacked(tab) == "Little Bird, Big Wind | Come Out, Turtle"
  read_again(tab, "Jan 4, 2027")
  tab.click(agree)
  expect stacked(tab)
    == "Snail Is Nearly There | Wake Up, Sun! | Rocket to Bed | A Pocketful of Hugs"
  expect text_of(tab, ".total") == "4 books · 14 minutes"
  expect tallies(tab) == List.filled(4, "4 new · 6 returning")
  expect tab.texts(css(".verdict li")).filter(it => it.contains("hard to see"))
    == ["“A Pocketful of Hugs” will be hard to see in this room."]
}

test "she's asked about a pick that's set aside, or that this tab slept through" {
  tab = open_saved_tab()
  if each(true, false) {
    add_books(tab, [:bird])
    lend(tab, :bird)
  } else {
    change_elsewhere(tab, it => it.add_to_stack(id_for(:bird), today), is_asleep: true)
  }

  read_again(tab, "Feb 22, 2027")
  tab.click(agree)
  expect stacked(tab) == feb_22 and tab.count(css(".set-aside")) == 0
}

test "a session that's deleted or corrected while the question is open isn't stacked" {
  (tab, other) = (open_tab("/"), open_tab("/"))
  add_books(tab, [:bird])
  read_again(tab, "Feb 22, 2027")
  other.click("Past sessions")
  (steps, sessions_left) = each(
    (["Delete Feb 22, 2027"], 11),
    (["Correct Feb 22, 2027", "Mia came", "Save the session"], 12),
  )
  for step in steps { other.click(step) }
  tab.click(agree)
  expect message(tab) == "That session was changed or deleted, so your stack is as it was."
  expect open_screen(tab) == "Past sessions" and tab.count(css("tbody tr")) == sessions_left
  tab.click("Find books")
  expect stacked(tab) == "Little Bird, Big Wind"
}

test "a session whose child was unticked and ticked again, as the question was open, is stacked" {
  (tab, other) = (open_tab("/"), open_tab("/"))
  add_books(tab, [:bird])
  read_again(tab, "Feb 22, 2027")
  other.click("Past sessions")
  for _ in 0..2 {
    for step in ["Correct Feb 22, 2027", "Mia came", "Save the session"] { other.click(step) }
  }

  tab.click(agree)
  expect stacked(tab) == feb_22
}

// ## Books that are left out

// Puts a session of those books in the history, on February 28.
fn add_session(tab: BrowserTab, books: [SampleBook]) {
  change_elsewhere(tab, it => it.add_session(in_days(-1), ids_for(books), [it.children()[0].id]))
}

test "a book that's on loan on the planned day is named and set aside, and returns in its place" {
  tab = open_tab("/")
  tab.type("Day", "2027-03-08")
  read_again(tab, "Dec 7, 2026")
  expect message(tab)
    == "Stacked 2 books from Dec 7, 2026. “Hop, Hop, Flop” and “Moon Can't Sleep” are on loan on Mar 8."
  expect stacked(tab) == "Stir the Soup | Tractor's Stuck!" and tab.count(css(".set-aside")) == 2
  tab.type("Day", "2027-03-15")
  expect stacked(tab) == "Hop, Hop, Flop | Stir the Soup | Moon Can't Sleep | Tractor's Stuck!"
}

test "books that another tab withdraws or lends while the question is open are left out" {
  (tab, other) = (open_tab("/"), open_tab("/"))
  add_books(tab, [:bird])
  read_again(tab, "Feb 22, 2027")
  press_for(other, "Cat Says No", "Withdraw")
  lend(other, :dog)
  tab.click(agree)
  expect message(tab)
    == "Stacked 2 books from Feb 22, 2027. “Cat Says No” is withdrawn. “Muddy, Muddy Dog” is on loan on Mar 1."
  expect stacked(tab) == "Room on the Red Bus? | One Red Apple, Two"
}

test "a long session gives its first five books that can be read, and says what's left over" {
  tab = open_saved_tab()
  (more, left_over): (List<SampleBook>, Str) = each(
    ([:star, :star], "“Ten Tired Stars” is"),
    ([:star, :soup, :snow, :van, :boat, :leaf], "6 books are"),
  )
  add_session(tab, [SampleBook.cat, :moon, :dog, :egg, :bus, :sun] + more)
  read_again(tab, "Feb 28, 2027")
  expect message(tab)
    == "Stacked 5 books from Feb 28, 2027. “Moon Can't Sleep” is on loan on Mar 1. {left_over} over the limit of 5 books."
  expect stacked(tab)
    == "Cat Says No | Muddy, Muddy Dog | Tap, Tap, Who's In? | Room on the Red Bus? | Wake Up, Sun!"
}

test "if none of a session's books can be read, nothing is asked or changed, and she's told why" {
  tab = open_tab("/")
  add_books(tab, [:bird])
  press_for(tab, "Cat Says No", "Withdraw")
  add_session(tab, [:cat, :moon])
  before = saved_library(tab)
  read_again(tab, "Feb 28, 2027")
  expect tab.count(css("dialog")) == 0 and open_screen(tab) == "Past sessions"
  expect message(tab)
    == "No book from Feb 28, 2027 can be stacked, so your stack is as it was. “Cat Says No” is withdrawn. “Moon Can't Sleep” is on loan on Mar 1."
  expect saved_library(tab) == before
}

test "the message goes by a loan that this tab slept through" {
  tab = open_saved_tab()
  add_session(tab, [:cat])
  loan = Loan { book: id_for(:cat), from: today, due: in_days(1) }
  change_elsewhere(tab, it => it.add_loan(loan), is_asleep: true)
  read_again(tab, "Feb 28, 2027")
  expect message(tab).ends_with("as it was. “Cat Says No” is on loan on Mar 1.")
}

// ## On a phone

// Whether the button is tall enough for a thumb, below all the cells, and as wide as they are.
fn has_last_line(button: BoundingBox, cells: [BoundingBox]) -> Bool {
  button.height >= 44 and cells.all(cell => {
    cell.y + cell.height <= button.y
      and button.x <= cell.x
      and cell.x + cell.width <= button.x + button.width
  })
}

test "from 320 to 480 px, each card ends with Read these again alone, and its titles have room" {
  set_time_limit(2m)
  tab = open_tab("/")

  // This session's card holds as little as one can. It goes above Feb 22's.
  tab.click("No one")
  tab.click("Kim")
  record(tab, [:cat])
  tab.click("Past sessions")
  for width in List.filled_by(33, i => 320 + 5 * i) + [412] {
    tab.resize(width, 740)
    (buttons, days, books, children, changes) = (
      tab.bounding_boxes(css(".read-again")),
      tab.bounding_boxes(css("tbody tr > :nth-child(1)")),
      tab.bounding_boxes(css("tbody tr > :nth-child(2)")),
      tab.bounding_boxes(css("tbody tr > :nth-child(3)")),
      tab.bounding_boxes(css("tbody tr > :last-child")),
    )
    expect buttons.size == 13 and not tab.overflows_horizontally(css("html"))
    for i, button in buttons {
      expect has_last_line(button, [days[i], books[i], children[i], changes[i]])
    }

    // A title is 23 px tall on one line, 40 on two and 57 on three.
    titles = tab.bounding_boxes(css("tbody tr:nth-child(2) .book-tag"))
    expect titles.size == 4 and (width < 360 or titles.all(title => title.height < 50))
  }
}

fn is_in_view(tab: BrowserTab, label: Str, width: Int, height: Int) -> Bool {
  box = tab.bounding_box(label)
  box.x >= 0
    and box.x + box.width <= F64(width)
    and box.y >= 0
    and box.y + box.height <= F64(height)
}

test "on a phone or a tablet, the button is in reach, and leads to a stack that's ready to print" {
  set_time_limit(2m)
  tab = open_tab("/")
  width = each(360, 770)
  tab.resize(width, 740)
  tab.click("Past sessions")
  expect tab.bounding_box("Read these again: Feb 22, 2027").height >= 44
  expect is_in_view(tab, "Read these again: Feb 22, 2027", width, 740)
  expect is_in_view(tab, "Delete Feb 22, 2027", width, 740)
  tab.click("Read these again: Feb 22, 2027")
  expect tab.is_focused(css("#stack")) and is_in_view(tab, "Print the stack", width, 740)
}

test "the message doesn't cover the button that prints" {
  set_time_limit(2m)
  tab = open_tab("/")
  tab.resize(each(360, 1280), 740)
  read_again(tab, "Feb 22, 2027")
  wait(1s)
  button = tab.bounding_box("Print the stack")
  expect 0 < button.y and button.y + button.height <= tab.bounding_box(css(".toast")).y
}

test "a double click presses nothing on the screen that takes the button's place" {
  set_time_limit(2m)
  tab = open_tab("/")
  tab.resize(360, 740)
  tab.click("Past sessions")

  // Asking for the layout moves the test to Chromium, where the stack comes under the pointer.
  _ = tab.bounding_box("Read these again: Feb 22, 2027")
  tab.double_click("Read these again: Feb 22, 2027")
  expect stacked(tab) == feb_22 and message(tab) == "Stacked 4 books from Feb 22, 2027."
}

import test_tabs { css, open_tab, wait }
import ../rules/helpers as rules { id_for, ids_for, in_days, today }
import ../rules/library { Library }
import ../rules/loans { Loan }
import ../rules/sample
import ../rules/sample_books { SampleBook }
import ./helpers {
  add_books, begin_book_correction, change_elsewhere, message, open_saved_tab, read_again,
  saved_library, stacked, text_of,
}

with test_tabs

// ## Adding books

test "a full stack takes no more until a book comes out" {
  tab = open_tab("/")
  add_books(tab, [:turtle, :snail, :bird, :egg, :cat])
  expect tab.is_disabled("Stack is full: Muddy, Muddy Dog")
  tab.click("Take out Come Out, Turtle")
  tab.click("In the stack: Snail Is Nearly There")
  add_books(tab, [:dog])
  tab.reload()
  expect stacked(tab)
    == "Little Bird, Big Wind | Tap, Tap, Who's In? | Cat Says No | Muddy, Muddy Dog"
}

test "a suggested stack has two fresh stories around an old favorite" {
  tab = open_tab("/")
  tab.click("Suggest a stack")
  expect stacked(tab) == "Little Bird, Big Wind | Hop, Hop, Flop | Who Sat on the Cake?"
  tab.click("Suggest one more")
  expect text_of(tab, ".total") == "4 books · 17 minutes"
  tab.click("Suggest one more")
  expect text_of(tab, ".total") == "4 books · 17 minutes"
  expect tab.has_text(css(".toast"), "No more fresh or rested books")
}

test "two tabs build one stack" {
  (tab, other) = (open_tab("/"), open_tab("/"))
  add_books(tab, [:rabbit])
  add_books(other, [:cat])
  expect stacked(tab) == "Hop, Hop, Flop | Cat Says No"
}

type MissedChange = lent | withdrawn | stacked | five_stacked | started_over

fn make(edit library: Library, change: MissedChange) {
  cat = id_for(:cat)
  match change {
    :lent => library.add_loan(Loan { book: cat, from: today, due: in_days(14) })
    :withdrawn => library.set_withdrawn(cat, true)
    :stacked => library.add_to_stack(cat, today)
    :five_stacked => for book in ids_for([:bird, :egg, :dog, :sun, :bus]) {
      library.add_to_stack(book, today)
    }
    :started_over => sample.start_over(edit library, today)
  }
}

test "a tab that slept through a change is told why it can't stack a book, and changes nothing" {
  set_time_limit(2m)
  tab = open_saved_tab()
  (missed, reason, stack) = each(
    (MissedChange.lent, "That book is on loan that day.", ""),
    (:withdrawn, "That book has been withdrawn.", ""),
    (:stacked, "That book is already in the stack.", "Cat Says No"),
    (
      :five_stacked,
      "The stack is full.",
      "Little Bird, Big Wind | Tap, Tap, Who's In? | Muddy, Muddy Dog | Wake Up, Sun! | Room on the Red Bus?",
    ),
    (:started_over, "That book has gone, since the library has started over.", ""),
  )
  change_elsewhere(tab, it => make(edit it, missed), is_asleep: true)
  before = saved_library(tab)
  add_books(tab, [:cat])
  expect message(tab) == reason and tab.count(css(".toast[data-kind=warning]")) == 1
  expect stacked(tab) == stack and saved_library(tab) == before
}

// ## What the stack says of itself

test "the stack adds up its minutes, and names the children who would hear nothing new" {
  tab = open_tab("/")
  add_books(tab, [:cake, :snail])
  expect text_of(tab, ".spine small") == "4 min · 7 new · 3 returning | 5 min · 4 new · 6 returning"
  expect text_of(tab, ".total") == "2 books · 9 minutes"
  expect text_of(tab, ".verdict li") == "Nothing new for Mia and Theo."
  add_books(tab, [:bird])
  expect text_of(tab, ".verdict li") == "Every child hears something new."
  tab.click("No one")
  expect text_of(tab, ".verdict li") == ""
}

test "a stack of one minute says so, on the page and on paper" {
  tab = open_tab("/")
  begin_book_correction(tab, "Cat Says No")
  tab.type("Minutes", "1")
  tab.click("Save the book")
  tab.click("Close")
  for (book, size) in [(SampleBook.cat, "1 book · 1 minute"), (:rabbit, "2 books · 3 minutes")] {
    add_books(tab, [book])
    expect text_of(tab, ".total") == size
    tab.set_printing(true)
    expect text_of(tab, ".printout header p") == "Story room · 10 children expected · {size}"
    tab.set_printing(false)
  }
}

test "a tired book and a long stack are allowed, with a word of warning" {
  tab = open_tab("/")
  add_books(tab, [:turtle, :snail, :bird, :egg])
  expect text_of(tab, ".total") == "4 books · 18 minutes"
  expect tab.count(css(".verdict li")) == 1
  add_books(tab, [:cat])
  expect tab.texts(css(".verdict li"))[1..]
    == ["“Cat Says No” could use a longer rest.", "That's over 18 minutes. Plan a wiggle break."]
}

test "a move to a larger room points out the book that no longer suits it" {
  tab = open_tab("/")
  add_books(tab, [:bird, :snail])
  tab.type("Room", "Big hall (40)")
  expect tab.texts(css(".verdict li"))[1..]
    == ["“Snail Is Nearly There” will be hard to see in this room."]
}

// ## The reading order

test "the keys change the reading order" {
  tab = open_tab("/")
  add_books(tab, [:rabbit, :cat])
  tab.press_in(css(".pile li:first-child > button"), "space")
  tab.press("down")
  tab.press("space")
  tab.reload()
  expect stacked(tab) == "Cat Says No | Hop, Hop, Flop"
}

test "a move that's abandoned leaves the order alone" {
  tab = open_tab("/")
  add_books(tab, [:rabbit, :cat])
  tab.press_in(css(".pile li:first-child > button"), "space")
  tab.press("down")
  tab.press("escape")
  expect stacked(tab) == "Hop, Hop, Flop | Cat Says No"
}

test "the mouse changes the reading order, which puts a book that's set aside last" {
  set_time_limit(2m)
  tab = open_tab("/")
  read_again(tab, "Dec 7, 2026")
  expect stacked(tab) == "Hop, Hop, Flop | Stir the Soup | Tractor's Stuck!"
  (first, second) = (css(".pile li:nth-child(1)"), css(".pile li:nth-child(2)"))
  height = tab.bounding_box(first).height
  tab.point_at(first, 100.0, height / 2.0)
  tab.pointer_down()
  tab.point_at(second, 100.0, height * 0.9)
  tab.pointer_up()
  tab.type("Day", "2027-03-15")
  expect stacked(tab) == "Stir the Soup | Hop, Hop, Flop | Tractor's Stuck! | Moon Can't Sleep"
  expect text_of(tab, ".total") == "4 books · 16 minutes"
}

// ## Books that are on loan

test "a book that's on loan shows when it's due, in place of its button" {
  tab = open_tab("/")
  expect tab.value("Day") == "2027-03-01"
  expect text_of(tab, "#book-fish .loan") == "On loan · due Mar 10"
  expect tab.count(css("#book-fish .pick")) == 0 and tab.count(css("#book-cat .pick")) == 1
}

test "a book leaves the stack on a day when it's out, and returns with the day" {
  tab = open_tab("/")
  add_books(tab, [:rabbit, :cat])
  tab.type("Day", "{in_days(5)}")
  expect stacked(tab) == "Cat Says No"
  expect text_of(tab, ".total") == "1 book · 3 minutes"
  expect text_of(tab, ".set-aside").starts_with("“Hop, Hop, Flop” is on loan that day")
  tab.type("Day", "{in_days(4)}")
  expect stacked(tab) == "Hop, Hop, Flop | Cat Says No"
}

test "a saved stack loses a book whose loan began while the page was closed" {
  tab = open_tab("/")
  add_books(tab, [:rabbit, :cat])
  tab.close()
  wait(24h * 6)
  later = open_tab("/")
  expect stacked(later) == "Cat Says No"
  later.click("Dismiss Hop, Hop, Flop")
  expect later.count(css(".set-aside")) == 0
}

test "a book that's set aside keeps its place when another is added" {
  tab = open_tab("/")
  add_books(tab, [:rabbit])
  tab.type("Day", "{in_days(5)}")
  add_books(tab, [:cat])
  tab.type("Day", "{in_days(4)}")
  expect stacked(tab) == "Hop, Hop, Flop | Cat Says No"
}

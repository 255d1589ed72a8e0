import test_tabs { css, open_tab }
import ../rules/book_entry { BookEntry }
import ./helpers {
  add_books, begin_book_correction, enter_book, form_alert, lend, look_up, press_for, stacked,
  take_back, text_of,
}

with test_tabs

test "a cover opens to show who has heard the book, when they last did and how often" {
  tab = open_tab("/")
  tab.click("About Panda's Big Yawn")
  expect text_of(tab, "dialog h3")
    == "New to it (1) | Ready for it again (2) | Heard it recently (7)"
  expect text_of(tab, "dialog .is-new :is(span, small)") == "Juno"
  expect text_of(tab, "dialog .is-rested :is(span, small)")
    == "Freya | Jan 11 | 2 times | Theo | Jan 11"
  expect text_of(tab, "dialog .is-recent span") == "Zuri | Ollie | Pip | Mia | Mateo | Anya | Rohan"
}

test "a book can be added from its dialog, which Escape closes" {
  tab = open_tab("/")
  tab.click("About Come Out, Turtle")
  tab.click(css("dialog .pick"))
  tab.press("escape")
  expect tab.count(css("dialog")) == 0
  expect stacked(tab) == "Come Out, Turtle"
}

// ## Withdrawing and reinstating

test "a withdrawn book leaves the shelves and the stack but not the history, and can come back" {
  set_time_limit(2m)
  tab = open_tab("/")
  add_books(tab, [:bird, :cat, :turtle])
  press_for(tab, "Cat Says No", "Withdraw")
  expect stacked(tab) == "Little Bird, Big Wind | Come Out, Turtle"
  expect text_of(tab, ".narrowing") == "10 books · 2 more too small for the room"
  expect text_of(tab, ".shelf .count") == "5 books | 3 books | 2 books"
  expect tab.count(css("#book-cat")) == 0
  tab.click("Past sessions")
  expect tab.count(css(".book-tag", text: "Cat Says No")) == 4
  tab.click("Children")
  expect tab.texts(css("tbody tr")).has("Mia Chen Cat Says No 4 times Feb 22, 2027 12 28")
  expect look_up(tab, "cat says") == "Cat Says No Tom Okada E OKA Feb 22, 2027 Withdrawn"
  press_for(tab, "Cat Says No", "Reinstate")
  expect text_of(tab, ".is-too_recent #book-cat .tally") == "1 new · 9 returning"
  expect stacked(tab) == "Little Bird, Big Wind | Come Out, Turtle"
}

test "a pick that's set aside goes too, and a withdrawn book isn't counted as too small" {
  set_time_limit(2m)
  tab = open_tab("/")
  add_books(tab, [:bird])
  lend(tab, :bird)
  press_for(tab, "Little Bird, Big Wind", "Withdraw")
  expect tab.count(css(".set-aside")) == 0
  press_for(tab, "Little Bird, Big Wind", "Reinstate")
  take_back(tab, :bird)
  expect stacked(tab) == ""
  press_for(tab, "Crumbs for Mouse", "Withdraw")
  expect text_of(tab, ".narrowing") == "11 books · 1 more too small for the room"
}

test "a withdrawn book can't be stacked, suggested or added again" {
  tab = open_tab("/")
  tab.click("About Hop, Hop, Flop")
  tab.double_click("Withdraw")
  expect tab.is_visible("Withdrawn") and tab.count(css("dialog .pick")) == 0
  tab.click("Close")
  tab.click("Suggest a stack")
  expect stacked(tab) == "Little Bird, Big Wind | Tap, Tap, Who's In? | Who Sat on the Cake?"
  enter_book(tab, BookEntry {
    title: "Hop, hop, flop",
    author: "June Abbot",
    minutes: "2",
    chances: "0",
  })

  expect form_alert(tab)
    == "You already have “Hop, Hop, Flop” by June Abbot. It's withdrawn, and you can reinstate it."
}

test "a book stays on loan as it's corrected, withdrawn and reinstated" {
  set_time_limit(2m)
  tab = open_tab("/")
  begin_book_correction(tab, "Do Fish Wear Pajamas?")
  tab.type("Title", "Fish in Pajamas")
  tab.click("Save the book")
  tab.click("Withdraw")
  tab.click("Close")
  expect look_up(tab, "fish").ends_with("Withdrawn On loan · due Mar 10")
  press_for(tab, "Fish in Pajamas", "Reinstate")
  expect text_of(tab, "#book-fish :is(.title, .loan)") == "Fish in Pajamas | On loan · due Mar 10"
  expect tab.count(css("#book-fish .pick")) == 0
}

test "the focus stays in the dialog when Withdraw gives way to Reinstate" {
  tab = open_tab("/")
  tab.click("About Cat Says No")
  tab.press_in("Withdraw", "enter")
  expect tab.is_focused(css(".facts"))
}

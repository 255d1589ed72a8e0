import test_tabs { css, open_tab, wait }
import ../rules/helpers as rules { in_days }
import ./helpers { add_books, stacked, text_of }

with test_tabs

test "the stack adds up its minutes, and names the children who would hear nothing new" {
  tab = open_tab("/")
  add_books(tab, [:cake, :snail])
  expect text_of(tab, ".spine small") == "4 min · 7 new · 3 returning | 5 min · 4 new · 6 returning"
  expect text_of(tab, ".total") == "2 books · 9 minutes"
  expect text_of(tab, ".verdict li") == "Nothing new for Mia and Theo."
  add_books(tab, [:bird])
  expect text_of(tab, ".verdict li") == "Every child hears something new."
  tab.click("No one")
  expect text_of(tab, ".verdict li") == ""
}

test "a tired book and a long stack are allowed, with a word of warning" {
  tab = open_tab("/")
  add_books(tab, [:turtle, :snail, :bird, :egg])
  expect text_of(tab, ".total") == "4 books · 18 minutes"
  expect tab.count(css(".verdict li")) == 1
  add_books(tab, [:cat])
  expect tab.texts(css(".verdict li"))[1..]
    == ["“Cat Says No” could use a longer rest.", "That's over 18 minutes. Plan a wiggle break."]
}

test "a full stack takes no more until a book comes out" {
  tab = open_tab("/")
  add_books(tab, [:turtle, :snail, :bird, :egg, :cat])
  expect tab.is_disabled("Stack is full: Muddy, Muddy Dog")
  tab.click("Take out Come Out, Turtle")
  tab.click("In the stack: Snail Is Nearly There")
  add_books(tab, [:dog])
  tab.reload()
  expect stacked(tab)
    == "Little Bird, Big Wind | Tap, Tap, Who's In? | Cat Says No | Muddy, Muddy Dog"
}

test "a book that's on loan shows when it's due, in place of its button" {
  tab = open_tab("/")
  expect tab.value("Day") == "2027-03-01"
  expect text_of(tab, "#book-fish .loan") == "On loan · due Mar 10"
  expect tab.count(css("#book-fish .pick")) == 0 and tab.count(css("#book-cat .pick")) == 1
}

test "a book leaves the stack on a day when it's out, and returns with the day" {
  tab = open_tab("/")
  add_books(tab, [:rabbit, :cat])
  tab.type("Day", "{in_days(5)}")
  expect stacked(tab) == "Cat Says No"
  expect text_of(tab, ".total") == "1 book · 3 minutes"
  expect text_of(tab, ".set-aside").starts_with("“Hop, Hop, Flop” is on loan that day")
  tab.type("Day", "{in_days(4)}")
  expect stacked(tab) == "Hop, Hop, Flop | Cat Says No"
}

test "two tabs build one stack" {
  (tab, other) = (open_tab("/"), open_tab("/"))
  add_books(tab, [:rabbit])
  add_books(other, [:cat])
  expect stacked(tab) == "Hop, Hop, Flop | Cat Says No"
}

test "the keys change the reading order" {
  tab = open_tab("/")
  add_books(tab, [:rabbit, :cat])
  tab.press_in(css(".pile li:first-child > button"), "space")
  tab.press("down")
  tab.press("space")
  tab.reload()
  expect stacked(tab) == "Cat Says No | Hop, Hop, Flop"
}

test "a suggested stack has two fresh stories around an old favorite" {
  tab = open_tab("/")
  tab.click("Suggest a stack")
  expect stacked(tab) == "Little Bird, Big Wind | Hop, Hop, Flop | Who Sat on the Cake?"
  tab.click("Suggest one more")
  expect text_of(tab, ".total") == "4 books · 17 minutes"
  tab.click("Suggest one more")
  expect text_of(tab, ".total") == "4 books · 17 minutes"
  expect tab.has_text(css(".toast"), "No more fresh or rested books")
}

test "a move to a larger room points out the book that no longer suits it" {
  tab = open_tab("/")
  add_books(tab, [:bird, :snail])
  tab.type("Room", "Big hall (40)")
  expect tab.texts(css(".verdict li"))[1..]
    == ["“Snail Is Nearly There” will be hard to see in this room."]
}

test "a move that's abandoned leaves the order alone" {
  tab = open_tab("/")
  add_books(tab, [:rabbit, :cat])
  tab.press_in(css(".pile li:first-child > button"), "space")
  tab.press("down")
  tab.press("escape")
  expect stacked(tab) == "Hop, Hop, Flop | Cat Says No"
}

test "a saved stack loses a book whose loan began while the page was closed" {
  tab = open_tab("/")
  add_books(tab, [:rabbit, :cat])
  tab.close()
  wait(24h * 6)
  later = open_tab("/")
  expect stacked(later) == "Cat Says No"
  later.click("Dismiss Hop, Hop, Flop")
  expect later.count(css(".set-aside")) == 0
}

test "a book that's set aside keeps its place when another is added" {
  tab = open_tab("/")
  add_books(tab, [:rabbit])
  tab.type("Day", "{in_days(5)}")
  add_books(tab, [:cat])
  tab.type("Day", "{in_days(4)}")
  expect stacked(tab) == "Hop, Hop, Flop | Cat Says No"
}

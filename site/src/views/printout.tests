import test_tabs { css, open_tab }
import ../printer { Printer }
import ../rules/helpers as rules { in_days }
import ./helpers { add_books, stacked, text_of }

with test_tabs

test "the printout has that day's stack in order, without the book that's on loan" {
  tab = open_tab("/")
  add_books(tab, [:snail, :rabbit, :cake])
  tab.click("Gupta")
  tab.type("Day", "{in_days(7)}")
  expect not tab.is_visible(css(".printout")) and tab.is_visible(css(".rug"))
  tab.set_printing(true)
  expect tab.is_visible(css(".printout")) and not tab.is_visible(css(".rug"))
  expect text_of(tab, ".printout h1") == "Story hour, Monday, March 8, 2027"
  expect text_of(tab, ".printout header p")
    == "Story room · 8 children expected · 2 books · 9 minutes"
  expect tab.texts(css(".printout ol :is(h2, p, .mark)")) == [
    "1. Snail Is Nearly There",
    "Ivy Dunn · 5 min · 4 new · 4 returning",
    "Ask “Is he there yet?” very slowly.",
    "E DUN",
    "2. Who Sat on the Cake?",
    "Bea Lindo · 4 min · 5 new · 3 returning",
    "Guess each animal from its tail.",
    "E LIN",
  ]
  expect text_of(tab, ".register li") == "Zuri | Ollie | Pip | Mia | Mateo | Freya | Theo | Juno"
}

test "there's nothing to print until the stack has a book" {
  tab = open_tab("/")
  expect tab.is_disabled("Print the stack")
  add_books(tab, [:snail])
  expect tab.is_enabled("Print the stack")
}

type FakePrinter {}

FakePrinter is Printer {
  fn print(self) {}
}

test "the button prints once, and leaves the stack to be recorded" with Printer = FakePrinter {} {
  tab = open_tab("/")
  add_books(tab, [:snail])
  expect Printer.print.calls.size == 0
  tab.click("Print the stack")
  expect Printer.print.calls.size == 1
  expect stacked(tab) == "Snail Is Nearly There"
}

import test_tabs { css, open_tab }
import ../rules/helpers as rules { in_days }
import ./helpers { lend, look_up, take_back, text_of }

with test_tabs

test "the books are listed by title" {
  tab = open_tab("/")
  tab.click("Books")
  expect text_of(tab, ".ledger h2") == "Our books (42)"
  expect tab.texts(css("tbody tr"))[..4] == [
    "A Cloud Called Gus Pia Novak E NOV Not yet In",
    "A Pocketful of Hugs Lila Moss E MOS Jan 4, 2027 In",
    "After the Rain Tess Obi E OBI Jan 18, 2027 In",
    "Banana Phone for Nana Dev Anand E ANA Jan 11, 2027 In",
  ]
}

test "a search is by title or author, and by nothing else" {
  tab = open_tab("/")
  for search in ["cat says", "okada"] {
    expect look_up(tab, search) == "Cat Says No Tom Okada E OKA Feb 22, 2027 In"
  }

  _ = look_up(tab, "2027")
  expect tab.count(css(".book-tag")) == 0
}

test "the list says what's out today, whichever day is being planned" {
  tab = open_tab("/")
  tab.type("Day", "{in_days(10)}")
  expect look_up(tab, "fish")
    == "Do Fish Wear Pajamas? Noor Aziz E AZI Not yet On loan · due Mar 10"
  expect look_up(tab, "flop") == "Hop, Hop, Flop June Abbot E ABB Feb 1, 2027 In"
}

test "a book's dialog is about the planned day, even when it's opened from the list" {
  tab = open_tab("/")
  tab.type("Day", "2027-03-08")
  expect look_up(tab, "flop").ends_with(" In")
  tab.click("About Hop, Hop, Flop")
  expect text_of(tab, "dialog .loan") == "On loan · due Mar 13"
}

test "a book that's on no shelf can be lent and taken back" {
  tab = open_tab("/")
  tab.click("No one")
  row = look_up(tab, "moving")
  lend(tab, :van)
  expect text_of(tab, "tbody .badge") == "On loan · due Mar 15"
  take_back(tab, :van)
  expect text_of(tab, "tbody tr") == row
}

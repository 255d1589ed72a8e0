import test_tabs { css, open_tab, wait }
import ../rules/helpers as rules { in_days, today }
import ./helpers { add_books, enter_loan, lend, stacked, take_back, text_of }

with test_tabs

// ## Lending a book

test "lending a book takes it out of the stack, until it's back" {
  tab = open_tab("/")
  add_books(tab, [:cat, :rabbit])
  tab.click("About Cat Says No")
  enter_loan(tab)
  expect text_of(tab, ".lending p") == "On loan from Mar 1 to Mar 15."
  tab.click("Close")
  expect stacked(tab) == "Hop, Hop, Flop"
  take_back(tab, :cat)
  expect stacked(tab) == "Cat Says No | Hop, Hop, Flop"
  expect text_of(tab, "#book-fish .loan") == "On loan · due Mar 10"
}

test "a loan with missing or impossible dates isn't saved" {
  tab = open_tab("/")
  tab.click("About Cat Says No")
  for (from, due) in [
    ("", in_days(3)),
    ("{in_days(4)}", in_days(3)),
    ("{in_days(-5)}", in_days(-1)),
  ] {
    enter_loan(tab, from: from, due: "{due}")
    expect tab.is_visible(css(".lending [role=alert]"))
    tab.click("Cancel")
    expect tab.count(css(".lending p")) == 0
  }
}

test "an overdue book stays out of the stack until it's back" {
  tab = open_tab("/")
  add_books(tab, [:bird, :cat])
  tab.click("About Little Bird, Big Wind")
  enter_loan(tab)
  tab.close()
  wait(24h * 15)
  later = open_tab("/")
  later.type("Day", "{in_days(each(15, 22))}")
  expect stacked(later) == "Cat Says No"
  expect text_of(later, "#book-bird .loan") == "Overdue · due Mar 15"
  take_back(later, :bird)
  expect stacked(later) == "Little Bird, Big Wind | Cat Says No"
}

// ## Several loans of one book

test "a book with two loans at once is out until both have ended" {
  tab = open_tab("/")
  tab.click("About Do Fish Wear Pajamas?")
  enter_loan(tab)
  expect text_of(tab, "dialog .loan") == "On loan · due Mar 15"
  tab.click(css(".lending .row:nth-child(2) button"))
  expect text_of(tab, "dialog .loan") == "On loan · due Mar 10"
}

test "when one loan follows another, a card gives the due day of the one that's running" {
  set_time_limit(2m)
  tab = open_tab("/")
  lend(tab, :fish, from: "2027-03-11", due: "2027-03-20")
  for (day, card) in [
    ("2027-03-01", "On loan · due Mar 10"),
    ("2027-03-10", "On loan · due Mar 10"),
    ("2027-03-11", "On loan · due Mar 20"),
    ("2027-03-20", "On loan · due Mar 20"),
    ("2027-03-21", "Add to stack"),
  ] {
    tab.type("Day", day)
    expect text_of(tab, "#book-fish .action") == card
  }

  add_books(tab, [:fish])
  expect stacked(tab) == "Do Fish Wear Pajamas?"
}

test "two loans for the same days are both listed, and end together" {
  tab = open_tab("/")
  lend(tab, :cat)
  tab.click("About Cat Says No")
  enter_loan(tab)
  expect tab.texts(css(".lending p")) == List.filled(2, "On loan from Mar 1 to Mar 15.")
  tab.click(css(".lending .row:first-child button", text: "It's back"))
  expect tab.count(css(".lending p")) == 0 and tab.count(css("dialog .pick")) == 1
}

test "a book that comes back keeps its later loan" {
  tab = open_tab("/")
  tab.click("About Hop, Hop, Flop")
  enter_loan(tab, due: "{today}")
  expect text_of(tab, "dialog .loan") == "On loan · due Mar 1"
  tab.click("It's back")
  expect text_of(tab, ".lending p") == "On loan from Mar 6 to Mar 13."
  tab.click("Cancel the loan")
  expect tab.count(css(".lending p")) == 0
}

test "a double click or Enter cancels one loan, and not the next as well" {
  tab = open_tab("/")
  tab.click("About Hop, Hop, Flop")
  enter_loan(tab)
  if each(true, false) {
    tab.double_click("Cancel the loan")
  } else {
    tab.press_in("Cancel the loan", "enter")
    tab.press("enter")
  }

  expect text_of(tab, ".lending p") == "On loan from Mar 1 to Mar 15."
  tab.press_in("It's back", "enter")
  expect tab.count(css(".lending p")) == 0
}

// ## The loans of other books

test "taking a book back leaves out another that was lent for the same days" {
  tab = open_tab("/")
  add_books(tab, [:bird, :turtle])
  lend(tab, :bird)
  lend(tab, :turtle)
  take_back(tab, :bird)
  expect stacked(tab) == "Little Bird, Big Wind"
  expect tab.is_visible("Dismiss Come Out, Turtle")
  expect text_of(tab, "#book-turtle .loan") == "On loan · due Mar 15"
}

test "a loan for later keeps those that are due before it begins" {
  tab = open_tab("/")
  tab.click("About Cat Says No")
  enter_loan(tab, from: "2027-03-20", due: "2027-03-27")
  expect text_of(tab, ".lending p") == "On loan from Mar 20 to Mar 27."
  tab.click("Close")
  expect text_of(tab, "#book-fish .loan") == "On loan · due Mar 10"
  expect tab.count(css("#book-fish .pick")) == 0
  tab.click("About Hop, Hop, Flop")
  expect text_of(tab, ".lending p") == "On loan from Mar 6 to Mar 13."
}

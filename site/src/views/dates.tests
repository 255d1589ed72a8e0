import test_tabs { css, open_tab, wait }
import ../rules/sample_books { SampleBook }
import ./helpers { begin_session_correction, enter_loan, lend, look_up, read_again, text_of }

with test_tabs

test "wherever a day is brief, it has its year just if that isn't today's, whatever is planned" {
  set_time_limit(2m)
  tab = open_tab("/")
  (typed, shown) = each(("2027-12-31", "Dec 31"), ("2028-01-01", "Jan 1, 2028"))
  tab.type("Day", typed)
  tab.type("Day", "")
  expect text_of(tab, ".fields [role=alert]") == "Pick today or later. This is still for {shown}."
  tab.click("About Cat Says No")
  expect tab.texts(css(".listeners li")).has("Theo Feb 22")
  enter_loan(tab, due: typed)
  expect text_of(tab, ".lending p").ends_with(" to {shown}.")
  expect text_of(tab, "dialog .loan") == "On loan · due {shown}"
  tab.click("Close")
  expect look_up(tab, "cat says").ends_with("On loan · due {shown}")
  read_again(tab, "Feb 22, 2027")
  expect text_of(tab, ".toast").contains("“Cat Says No” is on loan on {shown}.")
}

test "a hearing gives its year unless it was this year" {
  tab = open_tab("/")
  begin_session_correction(tab, "Feb 22, 2027")
  tab.type("Held on", "2026-02-22")
  tab.click("Save the session")
  tab.click("Find books")
  tab.click("About Cat Says No")
  for hearing in ["Theo Feb 22, 2026", "Freya Dec 14, 2026", "Pip Jan 25"] {
    expect tab.texts(css(".listeners li")).has(hearing)
  }
}

test "a loan gives both its years if either isn't this one" {
  tab = open_tab("/")
  (book, from, due, dates, card) = each(
    (SampleBook.bird, "2028-03-01", "2028-03-15", "Mar 1, 2028 to Mar 15, 2028", "Add to stack"),
    (
      :turtle,
      "2027-03-01",
      "2028-03-15",
      "Mar 1, 2027 to Mar 15, 2028",
      "On loan · due Mar 15, 2028",
    ),
    (:cat, "2026-12-31", "2027-03-15", "Dec 31, 2026 to Mar 15, 2027", "On loan · due Mar 15"),
  )
  tab.click("About {book.title}")
  enter_loan(tab, from: from, due: due)
  expect text_of(tab, ".lending p") == "On loan from {dates}."
  tab.click("Close")
  expect text_of(tab, "#book-{book.name} .action") == card
  tab.click("Bedtime")
  tab.click("About Moon Can't Sleep")
  expect text_of(tab, ".lending p") == "On loan from Feb 26 to Mar 12."
}

test "on a page that's left open, days gain and lose their years as the year turns" {
  open_tab("/").close()
  wait(24h * 305)
  tab = open_tab("/")
  expect tab.value("Day") == "2027-12-31"
  tab.click("About Hop, Hop, Flop")
  expect text_of(tab, ".lending p") == "On loan from Jan 5, 2028 to Jan 12, 2028."
  expect tab.texts(css(".listeners li")).has("Theo Dec 3 2 times")
  tab.click(css("dialog .pick"))
  wait(24h + 1m)
  expect text_of(tab, ".lending p") == "On loan from Jan 5 to Jan 12."
  expect tab.texts(css(".listeners li")).has("Theo Dec 3, 2027 2 times")
}

test "a due day's year isn't cut off in the list of books" {
  set_time_limit(2m)
  tab = open_tab("/")
  lend(tab, :cat, due: "2028-03-25")
  tab.click("Books")
  for width in [320, 360, 490, 770, 1280] {
    tab.resize(width, 740)
    badge = css(".badge", text: "On loan · due Mar 25, 2028")
    (box, ledger) = (tab.bounding_box(badge), tab.bounding_box(css(".ledger > header")))
    expect box.x + box.width <= ledger.x + ledger.width and not tab.overflows_horizontally(badge)
  }
}

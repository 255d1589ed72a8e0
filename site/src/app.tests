import test_tabs { css, open_tab }
import ./rules/sample_books { SampleBook }
import ./views/helpers { add_books, numbers_in }

with test_tabs

test "saved text that can't be read gives way to the sample" {
  tab = open_tab("/")
  tab.store(:local, "story-hour", "not a library")
  tab.reload()
  expect tab.texts(css(".headcount")) == ["10 children expected"]
  expect tab.has_text(css(".alert"), "couldn't be read")
}

test "starting over asks first" {
  tab = open_tab("/")
  tab.click("Everyone")
  tab.click("Start over")
  tab.click("Cancel")
  expect tab.texts(css(".headcount")) == ["15 children expected"]
  tab.click("Start over")
  tab.click("Replace them")
  expect tab.texts(css(".headcount")) == ["10 children expected"]
}

test "every screen fits a phone" {
  tab = open_tab("/")
  tab.resize(360, 740)
  tab.click("Suggest a stack")
  for screen in Screen.all {
    tab.click(screen.label)
    expect not tab.overflows_horizontally(css("html"))
  }
}

test "after any clicking about, the counts add up and no loaned book is in the stack" {
  set_time_limit(5m)
  tab = open_tab("/")
  tab.click("Suggest a stack")
  for _ in 0..30 {
    tab.run_random_steps(5)
    tab.reload()
    expected = numbers_in(tab.texts(css(".headcount"))[0]).sum()
    expect tab.texts(css(".shelf .tally")).all(tally => numbers_in(tally).sum() == expected)
    on_loan = tab.texts(css(".on-loan .title"))
    expect not tab.texts(css(".spine strong")).any(title => on_loan.has(title))
  }
}

test "in any list, a double click takes away just one row" {
  set_time_limit(2m)
  tab = open_tab("/")
  add_books(tab, [:rabbit, :bird, :cat, :dog])
  for book in [SampleBook.bird, :rabbit] {
    tab.click("About {book.title}")
    tab.click("Add a loan")
    tab.click("Save the loan")
    tab.click("Close")
  }

  (opener, buttons, first) = each(
    ("Find books", ".spine button", "Take out Cat Says No"),
    ("Find books", ".set-aside button", "Dismiss Hop, Hop, Flop"),
    ("About Hop, Hop, Flop", ".lending .row button", "Cancel the loan"),
    ("Past sessions", "[aria-label^=Delete]", "Delete Feb 22, 2027"),
  )
  tab.click(opener)
  before = tab.count(css(buttons))

  // Asking for the layout moves the test to Chromium, where rows slide under the pointer.
  _ = tab.bounding_box(first)
  tab.double_click(first)
  expect tab.count(css(buttons)) == before - 1
}

import test_tabs { BrowserTab, css, open_tab, wait }
import ./rules/books { Book }
import ./rules/helpers as rules { today }
import ./rules/sample_books { SampleBook, sample_books }
import ./views/helpers {
  add_books, add_family, change_elsewhere, delete_session, enter_book, lend, numbers_in,
  open_saved_tab, owl, replace_library, saved_library, stacked, text_of, titles_on,
}

with test_tabs

test "the example in README.md runs as shown, on any day" {
  set_time_limit(2m)
  open_tab("/").close()
  wait(24h * each(0, 310))
  tab = open_tab("/")
  if each(true, false) { replace_library(tab, :sample) }
  expect tab.count(css(".rug .coming")) == 8
  for step in ["López", "Nico", "Weather"] { tab.click(step) }
  expect text_of(tab, ".headcount") == "11 children expected"
  tab.type("Room", "Big hall (40)")
  tab.type("Reading time", "Up to 5 min")
  expect titles_on(tab, :new_to_most)
    == "Little Bird, Big Wind | Drip Goes the Ice Cream | After the Rain"
  expect titles_on(tab, :ready) == "Wake Up, Sun! | Tractor's Stuck!"
  expect titles_on(tab, :too_recent) == "Hush, Here Comes Snow | Muddy, Muddy Dog"

  tab.click("Suggest a stack")
  expect stacked(tab) == "Drip Goes the Ice Cream | Tractor's Stuck! | After the Rain"
  expect text_of(tab, ".total") == "3 books · 12 minutes"

  tab.set_printing(true)
  expect text_of(tab, ".printout li:first-child :is(.cue, .mark)")
    == "Catch each drip with a big slurp. | E BRU"
  expect tab.count(css(".register li")) == 11
  tab.set_printing(false)

  for step in ["We read these", "Juno came", "Save the session"] { tab.click(step) }
  for book in [SampleBook.ice_cream, :tractor, :rainbow] {
    expect text_of(tab, ".is-too_recent #book-{book.name} .tally") == "1 new · 10 returning"
  }
}

// ## Every screen

test "after any clicking about, the counts add up and no loaned book is in the stack" {
  set_time_limit(5m)
  tab = open_tab("/")
  tab.click("Suggest a stack")
  for _ in 0..30 {
    tab.run_random_steps(5)
    tab.reload()
    expected = numbers_in(tab.texts(css(".headcount"))[0]).sum()
    expect tab.texts(css(".shelf .tally")).all(tally => numbers_in(tally).sum() == expected)
    on_loan = tab.texts(css(".on-loan .title"))
    expect not tab.texts(css(".spine strong")).any(title => on_loan.has(title))
  }
}

test "in any list, a double click takes away just one row" {
  set_time_limit(2m)
  tab = open_tab("/")
  add_books(tab, [:rabbit, :bird, :cat, :dog])
  for book in [SampleBook.bird, :rabbit] { lend(tab, book) }

  (opener, buttons, first) = each(
    ("Find books", ".spine button", "Take out Cat Says No"),
    ("Find books", ".set-aside button", "Dismiss Hop, Hop, Flop"),
    ("About Hop, Hop, Flop", ".lending .row button", "Cancel the loan"),
    ("Past sessions", "[aria-label^=Delete]", "Delete Feb 22, 2027"),
  )
  tab.click(opener)
  before = tab.count(css(buttons))

  // Asking for the layout moves the test to Chromium, where rows slide under the pointer.
  _ = tab.bounding_box(first)
  tab.double_click(first)
  expect tab.count(css(buttons)) == before - 1
}

test "on a phone, nothing on any screen scrolls sideways, with a stack or without" {
  set_time_limit(2m)
  tab = open_tab("/")
  tab.resize(each(320, 360), 740)
  if each(true, false) { tab.click("Suggest a stack") }
  for screen in Screen.all {
    tab.click(screen.label)
    expect not tab.overflows_horizontally(css("html"))
    expect not tab.overflows_horizontally(css("[role=tablist]"))
    expect screen == :planner or not tab.overflows_horizontally(css(":has(> table)"))
  }
}

test "in an empty library, each screen says what to do first" {
  set_time_limit(2m)
  tab = open_tab("/")
  replace_library(tab, :empty)
  expect says(tab, :planner, "Add your first book") and says(tab, :history, "Add your first book")
  expect says(tab, :children, "Add a family to begin.")
    and says(tab, :catalog, "Add a book to begin.")
  enter_book(tab, owl)
  expect says(tab, :history, "Add a family under")
    and says(tab, :planner, "Add a family to the rug")
  add_family(tab, "Ng", "Bo")
  expect says(tab, :history, "Build a stack")
}

fn says(tab: BrowserTab, screen: Screen, advice: Str) -> Bool {
  tab.click(screen.label)
  tab.has_text(css("main"), advice)
}

test "the footer calls the library made up only while none of it is her own" {
  set_time_limit(2m)
  tab = open_tab("/")
  tab.click("Everyone")
  expect text_of(tab, ".app > footer").contains("made up")
  each(enter_book(tab, owl), add_family(tab, "Chen", "Bo"), replace_library(tab, :empty))
  expect text_of(tab, ".app > footer")
    == "Your changes stay in this browser. Start over · Start empty"
}

// ## Starting over and starting empty

test "starting over asks first" {
  tab = open_tab("/")
  tab.click("Everyone")
  tab.click("Start over")
  tab.click("Cancel")
  expect tab.texts(css(".headcount")) == ["15 children expected"]
  replace_library(tab, :sample)
  expect tab.texts(css(".headcount")) == ["10 children expected"]
}

test "either start warns that her books will go, and a no changes nothing" {
  tab = open_tab("/")
  tab.click("Everyone")
  before = saved_library(tab)
  tab.click(each("Start over", "Start empty"))
  expect tab.has_text(css("dialog"), "books, sessions, families and loans will be")
  tab.click("Cancel")
  expect saved_library(tab) == before
}

test "starting empty leaves nothing, even to undo, and starting over brings back just the sample" {
  set_time_limit(2m)
  tab = open_tab("/")
  add_books(tab, [:bird])
  delete_session(tab, "Feb 22, 2027")
  replace_library(tab, :empty)
  tab.click("Undo")
  expect text_of(tab, ".toast").contains("the library has started over")
  tab.reload()
  empty = saved_library(tab)
  expect empty.collection.books.is_empty() and empty.families.is_empty()
  expect empty.sessions.is_empty() and empty.loans.is_empty()
  expect text_of(tab, ".themes [aria-pressed=true]") == "Any theme"
  enter_book(tab, owl)
  tab.click("Find books")
  add_family(tab, "Ng", "Bo")
  expect text_of(tab, ".shelf :is(.title, .tally)") == "Owl Counts to Three | 1 new · 0 returning"
  replace_library(tab, :sample)
  sample = saved_library(tab)
  expect sample.collection.books.size == 42 and sample.sessions.size == 12
  for i, book in sample.collection.books { expect book == Book { ..sample_books[i], id: book.id } }
}

test "no form that was left open saves a book that went, even in a tab that slept through it" {
  set_time_limit(5m)
  (opening, saving, reason) = each(
    (["Add to stack: Cat Says No", "We read these"], "Save the session", "That book has gone"),
    (["About Cat Says No", "Correct"], "Save the book", "This book was changed, or went"),
    (["About Cat Says No", "Add a loan"], "Save the loan", "That book has gone"),
    (["About Cat Says No", "Withdraw"], "Reinstate", "That book has gone"),
  )
  tab = open_saved_tab()
  for step in opening { tab.click(step) }
  change_elsewhere(
    tab,
    it => each(it.start_empty(), sample.start_over(edit it, today)),
    is_asleep: true,
  )
  before = saved_library(tab)
  tab.click(saving)
  expect saved_library(tab) == before and tab.has_text(css("body"), reason)
}

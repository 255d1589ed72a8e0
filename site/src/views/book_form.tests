import test_tabs { BrowserTab, css, open_tab, role }
import ./helpers {
  add_books, begin_book_correction, enter_book, enter_loan, fill_in_book, form_alert, look_up,
  message, owl, press_for, saved_library, stacked, text_of, titles_on,
}

with test_tabs

// ## Adding a book

test "a new book outlasts a reload, and is shelved, suggested and printed like the rest" {
  set_time_limit(2m)
  tab = open_tab("/")
  enter_book(tab, owl)
  tab.reload()
  tab.click("Books")
  expect text_of(tab, ".ledger h2") == "Our books (43)"
  tab.click("Find books")
  expect text_of(tab, ".narrowing") == "12 books · 2 more too small for the room"
  expect tab.texts(css(".is-new_to_most .title"))[..3]
    == ["Little Bird, Big Wind", "Come Out, Turtle", "Owl Counts to Three"]
  expect tab.texts(css(".is-new_to_most .tally"))[2] == "10 new · 0 returning"
  tab.click("Suggest a stack")
  expect stacked(tab) == "Owl Counts to Three | Hop, Hop, Flop | Who Sat on the Cake?"
  expect text_of(tab, ".total") == "3 books · 9 minutes"
  tab.set_printing(true)
  expect text_of(tab, ".printout li:first-child :is(.cue, .mark)") == "Hoot three times. | E NÚÑ"
}

test "a new book is recorded and lent like the rest" {
  tab = open_tab("/")
  enter_book(tab, BookEntry { ..owl, own_mark: "Top shelf" })
  tab.click("Find books")
  tab.click("Add to stack: Owl Counts to Three")
  tab.click("We read these")
  tab.click("Save the session")
  tab.click("About Owl Counts to Three")
  expect text_of(tab, "dialog h3") == "Heard it recently (10)"
  enter_loan(tab)
  tab.click("Close")
  expect look_up(tab, "nunez")
    == "Owl Counts to Three Ana Núñez Top shelf Mar 1, 2027 On loan · due Mar 15"
}

test "a book with no theme shows only under Any theme" {
  tab = open_tab("/")
  enter_book(tab, BookEntry { ..owl, themes: [], cue: "" })
  tab.click("Find books")
  tab.type("Chances to join in", "8 or more")
  for theme in Theme.all {
    tab.click(theme.label)
    expect not titles_on(tab, :new_to_most).contains("Owl")
  }

  tab.click("Any theme")
  tab.click("About Owl Counts to Three")
  expect text_of(tab, ".facts > p")
    == "Ana Núñez · E NÚÑ | 3 min · Big pictures · 15 chances to join in"
}

test "books that share just a title are different books, and are always shown with their authors" {
  set_time_limit(2m)
  tab = open_tab("/")
  title = each("Cat Says No", "CAT says no")
  (okada, wong) = ("Cat Says No by Tom Okada", "{title} by Lee Wong")
  enter_book(tab, BookEntry { ..owl, title, author: "Lee Wong" })
  tab.click("Find books")
  expect text_of(tab, ".byline") == "by Lee Wong | by Tom Okada"
  tab.click("Add to stack: {wong}")
  tab.click("Add to stack: {okada}")
  expect stacked(tab) == "{wong} | {okada}"
  expect text_of(tab, ".spine small")
    == "3 min · 10 new · 0 returning | 3 min · 1 new · 9 returning"
  expect tab.is_visible("“{okada}” could use a longer rest.")
  tab.click("About {okada}")
  enter_loan(tab)
  tab.click("Close")
  expect text_of(tab, ".set-aside").starts_with("“{okada}” is on loan")
  tab.click("We read these")
  expect text_of(tab, ".offers button") == okada
  tab.click("Remove: {wong}")
  tab.type("Books read", "cat says")
  expect tab.texts(css("[role=option]")) == [okada, wong]
  tab.click(role(:option, wong))
  tab.click("Save the session")
  tab.click("Past sessions")
  expect tab.texts(css(".book-tag"))[..3] == [wong, okada, "Muddy, Muddy Dog"]
  tab.click("Children")
  expect text_of(tab, "tbody tr").contains("Mia Chen {okada} 4 times")
}

test "the longest title and author spoil neither the list, the shelves nor the printout" {
  set_time_limit(2m)
  tab = open_tab("/")
  tab.resize(each(360, 1280), 900)
  long = "W".repeat(100)
  enter_book(tab, BookEntry { ..owl, title: long, author: long, cue: long, own_mark: long })
  _ = look_up(tab, long)
  expect tab.bounding_box(css("table")).width <= tab.bounding_box(css(".ledger")).width
  tab.click("Find books")
  tab.click("Suggest a stack")
  expect stacked(tab).starts_with(long)
  expect not tab.overflows_horizontally(css("html"))
    and not tab.overflows_horizontally(css("#stack"))
  title = tab.bounding_box(css(".is-new_to_most li:nth-child(3) .title span"))
  cover = tab.bounding_box(css(".is-new_to_most li:nth-child(3) .cover"))
  expect title.width < cover.width and title.height < cover.height / 3.0
  tab.set_printing(true)
  expect text_of(tab, ".printout li:first-child h2") == "1. {long}"
  expect not tab.overflows_horizontally(css(".printout"))
}

const curly_tractor = BookEntry { ..owl, title: "Tractor’s Stuck!", author: "Peg Hollis" }

test "a curly apostrophe makes a different book, though a search finds both" {
  tab = open_tab("/")
  enter_book(tab, curly_tractor)
  expect message(tab) == "Added “Tractor’s Stuck!” by Peg Hollis."
  expect text_of(tab, ".ledger h2") == "Our books (43)"
  _ = look_up(tab, "tractor's")
  expect tab.texts(css(".book-tag")).sorted() == ["Tractor's Stuck!", "Tractor’s Stuck!"]
}

test "with the storage full, a new book is listed under the warning, and isn't called added" {
  tab = open_tab("/")
  tab.set_storage_full(true)
  enter_book(tab, curly_tractor)
  expect tab.count(css("dialog")) == 0 and text_of(tab, ".ledger h2") == "Our books (43)"
  expect text_of(tab, ".saving").starts_with("Your latest changes aren't saved.")
  expect message(tab) == ""
}

// ## What the form refuses

test "a bad value or a repeated book is refused by name, and what was typed stays" {
  set_time_limit(2m)
  tab = open_tab("/")
  (entry, reason) = each(
    (BookEntry { ..owl, title: "" }, "The title needs 1 to 100 characters."),
    (BookEntry { ..owl, author: " " }, "The author needs 1 to 100 characters."),
    (BookEntry { ..owl, minutes: "0" }, "The minutes must be a whole number from 1 to 30."),
    (BookEntry { ..owl, minutes: "31" }, "The minutes must be a whole number from 1 to 30."),
    (
      BookEntry { ..owl, chances: "100" },
      "The chances to join in must be a whole number from 0 to 99.",
    ),
    (
      BookEntry { ..owl, title: " cat  says NO ", author: "tom okada" },
      "You already have “Cat Says No” by Tom Okada.",
    ),
  )
  enter_book(tab, entry)
  expect form_alert(tab) == reason
  expect ["Title", "Author", "Minutes", "Chances to join in", "Cue (optional)"].map(
    field => tab.value(field)
  ) == [entry.title, entry.author, entry.minutes, entry.chances, entry.cue]
  expect tab.is_checked("Bedtime")
  tab.click("Cancel")
  expect text_of(tab, ".ledger h2") == "Our books (42)"
}

test "each bad value is named until it's mended" {
  tab = open_tab("/")
  enter_book(tab, BookEntry { ..owl, title: "", minutes: "2.5" })
  expect form_alert(tab) == "{explain(:title)} {explain(:minutes)}"
  tab.type("Title", "Owl")
  expect form_alert(tab) == explain(:minutes)
}

test "of two tabs that add the same book, the second is refused" {
  (tab, other) = (open_tab("/"), open_tab("/"))
  fill_in_book(tab, owl)
  enter_book(other, owl)
  tab.click("Save the book")
  expect form_alert(tab) == "You already have “Owl Counts to Three” by Ana Núñez."
  tab.type("Title", "Owl Counts to Four")
  expect form_alert(tab) == ""
  tab.click("Save the book")
  expect saved_library(tab).collection.books[42..].map(book => book.title)
    == ["Owl Counts to Three", "Owl Counts to Four"]
}

fn press_animals(tab: BrowserTab, times: Int) {
  for _ in 0..times { tab.click(css("dialog label", text: "Animals")) }
}

test "a refusal goes when a theme is unticked, and is back when that's ticked again" {
  tab = open_tab("/")
  enter_book(tab, BookEntry { ..owl, title: "Cat Says No", author: "Tom Okada" })
  press_animals(tab, 1)
  expect form_alert(tab) == ""
  press_animals(tab, 1)
  expect form_alert(tab) == "You already have “Cat Says No” by Tom Okada."
}

// ## Correcting a book

test "a corrected book keeps its place and its sessions, and the correction shows everywhere" {
  tab = open_tab("/")
  add_books(tab, [:cat])
  tab.click("Books")
  begin_book_correction(tab, "Cat Says No")
  tab.type("Title", "Cat Says Maybe")
  tab.type("Minutes", "19")
  tab.type("Picture size", "Small pictures")
  tab.click("Save the book")
  expect text_of(tab, "dialog h2") == "Cat Says Maybe"
  tab.reload()
  expect stacked(tab) == "Cat Says Maybe"
  expect text_of(tab, ".spine small") == "19 min · 1 new · 9 returning"
  expect tab.is_visible("“Cat Says Maybe” will be hard to see in this room.")
  expect tab.is_visible("That's over 18 minutes. Plan a wiggle break.")
  expect text_of(tab, ".narrowing") == "10 books · 3 more too small for the room"
  tab.click("Past sessions")
  expect tab.texts(css(".book-tag", showing: "Cat Says")) == List.filled(4, "Cat Says Maybe")
}

test "a correction may respell a book's own title and author, but can't take another's" {
  tab = open_tab("/")
  begin_book_correction(tab, "Cat Says No")
  tab.type("Title", "hop, hop,  flop")
  tab.type("Author", "JUNE ABBOT")
  tab.click("Save the book")
  expect form_alert(tab) == "You already have “Hop, Hop, Flop” by June Abbot."
  tab.type("Title", "Cat Says NO")
  tab.type("Author", "Tom Okada")
  tab.click("Save the book")
  expect text_of(tab, "dialog h2") == "Cat Says NO"
}

test "a shelf mark that she didn't give follows a corrected author" {
  tab = open_tab("/")
  begin_book_correction(tab, "Cat Says No")
  tab.type("Author", "Lee Wong")
  tab.click(css("dialog label", text: "Feelings"))
  tab.click("Save the book")
  expect text_of(tab, ".facts .muted") == "Lee Wong · E WON · Animals"
}

// The open book's colors, the outlines of its picture, and its scenery.
fn cover_art(tab: BrowserTab) -> List<Text> {
  [
    (".cover", "class"),
    (".picture path:first-of-type", "d"),
    (".scene path:first-of-type", "d"),
  ].map(((part, name)) => tab.attribute(css("dialog {part}"), name) else panic("no {part}"))
}

test "a book of her own keeps its cover's picture and color when it's corrected" {
  set_time_limit(2m)
  tab = open_tab("/")
  enter_book(tab, curly_tractor)
  _ = look_up(tab, "hollis")
  tab.click("About Tractor’s Stuck!")
  before = cover_art(tab)
  tab.click("Correct")
  tab.type("Title", "Polar Bear")
  tab.type("Author", "Bill Martin Jr.")
  tab.click("Save the book")
  expect text_of(tab, "dialog h2") == "Polar Bear" and cover_art(tab) == before
  expect text_of(tab, ".facts .muted").starts_with("Bill Martin Jr. · E JR ·")
}

// ## Correcting a book that has changed

test "of two tabs that correct the same book, the second is refused" {
  (tab, other) = (open_tab("/"), open_tab("/"))
  begin_book_correction(tab, "Do Fish Wear Pajamas?")
  begin_book_correction(other, "Do Fish Wear Pajamas?")
  tab.type("Minutes", "6")
  tab.click("Save the book")
  other.type("Minutes", "9")
  other.click("Save the book")
  expect form_alert(other).starts_with("This book was changed") and other.value("Minutes") == "9"
  other.click("Cancel")
  expect text_of(other, ".facts > p").contains("6 min")
}

test "a theme that another tab takes off stops a correction, unless it's put back" {
  (tab, other) = (open_tab("/"), open_tab("/"))
  (presses, minutes, themes, is_refused) = each((2, 5, 2, false), (1, 3, 1, true))
  begin_book_correction(tab, "Cat Says No")
  tab.type("Minutes", "5")
  begin_book_correction(other, "Cat Says No")
  press_animals(other, presses)
  other.click("Save the book")
  tab.click("Save the book")
  expect form_alert(tab).starts_with("This book was changed") == is_refused
  cat = saved_library(tab).collection.books[10]
  expect cat.minutes == minutes and cat.themes.size == themes
}

test "a correction that was begun before a withdrawal is refused" {
  (tab, other) = (open_tab("/"), open_tab("/"))
  begin_book_correction(tab, "Cat Says No")
  press_for(other, "Cat Says No", "Withdraw")
  before = saved_library(other)
  tab.type("Minutes", "9")
  tab.click("Save the book")
  expect form_alert(tab).starts_with("This book was changed")
  expect saved_library(tab) == before
}

// The steps that the page tests share. The sample opens on Monday, March 1, 2027.
import json
import test_tabs { BrowserTab, css, open_tab }
import ../rules/book_entry { BookEntry }
import ../rules/library { Library }
import ../rules/listeners { Shelf }
import ../rules/sample_books { SampleBook }
import ../state { Start }

// ## Reading the page

pub fn text_of(tab: BrowserTab, selector: Str) -> Text { tab.texts(css(selector)).join(" | ") }

pub fn titles_on(tab: BrowserTab, shelf: Shelf) -> Text { text_of(tab, ".is-{shelf.name} .title") }

pub fn stacked(tab: BrowserTab) -> Text { text_of(tab, ".spine strong") }

// A toast's text ends with the button that dismisses it.
pub fn message(tab: BrowserTab) -> Text { text_of(tab, ".toast").replace(" ×", "") }

pub fn form_alert(tab: BrowserTab) -> Text { text_of(tab, "form > [role=alert]") }

pub fn books_named(tab: BrowserTab, selector: Str) -> List<SampleBook> {
  tab.texts(css(selector))
    .flat_map(text => SampleBook.all.filter(book => text.contains(book.title)))
}

pub fn numbers_in(text: Str) -> List<Int> {
  text.split(' ').list().filter_map(word => word.to_int())
}

// ## Books and loans

pub const owl = BookEntry {
  title: "Owl Counts to Three",
  author: "Ana Núñez",
  themes: [:animals, :bedtime],
  minutes: "3",
  pictures: :big,
  chances: "15",
  cue: "Hoot three times.",
}

// Goes to the list of books, and sends the form for a new one.
pub fn enter_book(tab: BrowserTab, entry: BookEntry) {
  fill_in_book(tab, entry)
  tab.click("Save the book")
}

pub fn fill_in_book(tab: BrowserTab, entry: BookEntry) {
  tab.click("Books")
  tab.click("Add a book")
  tab.type("Title", entry.title)
  tab.type("Author", entry.author)
  tab.type("Minutes", entry.minutes)
  tab.type("Picture size", entry.pictures.label)
  tab.type("Chances to join in", entry.chances)
  for theme in entry.themes { tab.click(theme.label) }
  tab.type("Cue (optional)", entry.cue)
  tab.type("Shelf mark (optional)", entry.own_mark)
}

pub fn begin_book_correction(tab: BrowserTab, title: Str) {
  tab.click("About {title}")
  tab.click("Correct")
}

// Goes to the list of books, and returns the rows that a search finds.
pub fn look_up(tab: BrowserTab, search: Str) -> Text {
  tab.click("Books")
  tab.type("Title or author", search)
  text_of(tab, "tbody tr")
}

// Presses a button in the book's dialog, by way of the list, and goes back to the shelves.
pub fn press_for(tab: BrowserTab, title: Str, button: Str) {
  _ = look_up(tab, title)
  tab.click("About {title}")
  tab.click(button)
  tab.click("Close")
  tab.click("Find books")
}

// Sends the loan form of the book that's open. A day that isn't given stays as the form offers it.
pub fn enter_loan(tab: BrowserTab, from: Str? = none, due: Str? = none) {
  tab.click("Add a loan")
  if from is some(day) { tab.type("Out from", day) }
  if due is some(day) { tab.type("Due back", day) }
  tab.click("Save the loan")
}

pub fn lend(tab: BrowserTab, book: SampleBook, from: Str? = none, due: Str? = none) {
  tab.click("About {book.title}")
  enter_loan(tab, from: from, due: due)
  tab.click("Close")
}

pub fn take_back(tab: BrowserTab, book: SampleBook) {
  tab.click("About {book.title}")
  tab.click("It's back")
  tab.click("Close")
}

// ## Families

pub fn add_family(tab: BrowserTab, name: Str, child: Str) {
  tab.click("Add a family")
  tab.type("Family name", name)
  tab.paste("Children's names", "{child},")
  tab.click("Add to the rug")
}

pub fn remove_child(tab: BrowserTab, name: Str) {
  tab.click("Children")
  tab.click("Remove {name}")
  tab.click("Remove")
}

// ## The stack and the history

pub fn add_books(tab: BrowserTab, books: [SampleBook]) {
  for book in books { tab.click("Add to stack: {book.title}") }
}

pub fn record(tab: BrowserTab, books: [SampleBook]) {
  add_books(tab, books)
  tab.click("We read these")
  tab.click("Save the session")
}

pub fn begin_session_correction(tab: BrowserTab, day: Str) {
  tab.click("Past sessions")
  tab.click("Correct {day}")
}

pub fn delete_session(tab: BrowserTab, day: Str) {
  tab.click("Past sessions")
  tab.click("Delete {day}")
}

pub fn read_again(tab: BrowserTab, day: Str) {
  tab.click("Past sessions")
  tab.click("Read these again: {day}")
}

// ## What's saved

pub const storage_key = "story-hour"

pub fn saved_library(tab: BrowserTab) -> Library {
  text = tab.stored(:local, storage_key) else panic("nothing is saved")
  json.decode_saved<Library>(text)
}

// The page saves nothing until its first change, so this unticks the Kims. That leaves nine
// children expected, and a saved library for a test to read or change.
pub fn open_saved_tab() -> BrowserTab {
  tab = open_tab("/")
  tab.click("Kim")
  tab
}

// Changes the saved library as another tab would. A tab that's asleep doesn't hear of it.
pub fn change_elsewhere(tab: BrowserTab, change: fn(edit Library), is_asleep: Bool = false) {
  var library = saved_library(tab)
  change(edit library)
  tab.store(:local, storage_key, json.encode(library), is_heard: not is_asleep)
}

// Presses Start over or Start empty, and agrees.
pub fn replace_library(tab: BrowserTab, start: Start) {
  tab.click(if start == :sample { "Start over" } else { "Start empty" })
  tab.click(if start == :sample { "Replace them" } else { "Remove them" })
}

// What she's asked and told when she chooses to read a past session's books again.
import locale
import widgets/dialog
import widgets/toasts
import ../rules/books { Book }
import ../rules/picks { max_books }
import ../rules/refusals { NotAsSeen, NotReadAgain }
import ../rules/sessions { Session }
import ../state
import ./dates

// Returns whether the session's books became the stack.
pub fn offer_to_read_again(session: Session) -> Bool {
  is_stacked = await stack_with_consent(session) catch refusal {
    warn(match refusal {
      NotAsSeen(_) => "That session was changed or deleted, so your stack is as it was."
      NotReadAgain(:nothing_to_stack) => nothing_to_stack_text(session)
      NotReadAgain(:needs_consent) => panic("she has been asked, and has agreed")
    })

    return false
  }

  if is_stacked { announce_stack(session) }
  is_stacked
}

// Returns false if she chooses to keep her picks. The saved library says whether there's anything
// to ask, since this tab may have missed a pick.
fn stack_with_consent(session: Session) -> Bool {
  state.read_again(session, false) catch NotReadAgain.needs_consent {
    if not await dialog.confirm(
      "Replace your stack?",
      detail: "The books from {dates.with_year(session.day)} will replace all that you've picked.",
      accept: "Replace my stack",
    ) {
      return false
    }

    state.read_again(session, true)
  }

  true
}

fn announce_stack(session: Session) {
  day = dates.with_year(session.day)
  news = "Stacked {state.stack.size.with_noun("book", "books")} from {day}."
  left_out = books_of(session).filter(book => not state.stack.has(book))
  if left_out.is_empty() {
    toasts.show(news, kind: :success)
  } else {
    warn("{news} {why_left_out(left_out)}")
  }
}

fn nothing_to_stack_text(session: Session) -> Text {
  (day, reasons) = (dates.with_year(session.day), why_left_out(books_of(session)))
  "No book from {day} can be stacked, so your stack is as it was. {reasons}"
}

fn books_of(session: Session) -> List<Book> {
  state.collection.find_all(Set.of(session.books).keys())
}

fn why_left_out(books: [Book]) -> Text {
  by_reason = books.group_by(book => reason_for(book))
  by_reason.map((reason, alike) => "{subject(alike)} {reason}.").join(" ")
}

fn reason_for(book: Book) -> Text {
  if book.is_withdrawn { return "withdrawn" }
  if state.stock.due_back(book.id) is none { return "over the limit of {max_books} books" }
  "on loan on {dates.brief(state.stock.day)}"
}

// A session can have any number of books, and a long list wouldn't fit in a toast.
fn subject(books: [Book]) -> Text {
  if books.size > max_books { return "{books.size} books are" }
  titles = locale.list(books.map(book => "“{state.title_of(book)}”"))
  if books.size == 1 { "{titles} is" } else { "{titles} are" }
}

fn warn(text: Str) { toasts.show(text, kind: :warning, duration: 15s) }

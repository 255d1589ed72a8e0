// The books that the librarian has picked, and the stack that they make on a given day.
import json { Json }
import time { Date }
import ./books { Book }
import ./loans { Loan, due_back, is_out }

pub const max_books = 5

// About as much reading as toddlers will sit through.
pub const comfortable_minutes = 18

pub type Refusal = on_loan | already_picked | full

// `books` is private, so the only way to get a stack is to ask for one day's, which leaves out what
// is on loan. A change of date or a new loan therefore can't leave a stale book in it.
pub type Picks { books: List<Book> } where books.size <= max_books
  claim has_no_repeats(@books)

pub Picks is Json

pub fn Picks.new() -> Picks { Picks { books: [] } }

// For claims in other modules. Code can't call this.
pub spec fn Picks.picked(self) -> [Book] { @books }

pub fn Picks.stack(self, loans: [Loan], day: Date) -> List<Book> {
  claim every book in result { not is_out(loans, book, day) }
  claim result == @books.filter(book => not is_out(loans, book, day))
  claim result.size <= 5 and has_no_repeats(result)

  @books.filter(book => due_back(loans, book, day) is none)
}

// The picks that are out on that day. They return to the stack if the day or the loan changes.
pub fn Picks.set_aside(self, loans: [Loan], day: Date) -> List<Book> {
  claim result == @books.filter(book => is_out(loans, book, day))

  @books.filter(book => due_back(loans, book, day) is not none)
}

// Puts the book last in that day's stack. It takes the place of any that were set aside.
pub fn Picks.add(edit self, book: Book, loans: [Loan], day: Date) {
  spec before = old @stack(loans, day)
  claim fails == (is_out(loans, book, day) or before.has(book) or before.size == 5)
  claim if fails { identical(self, old self) } else { @stack(loans, day) == before + [book] }

  stack = @stack(loans, day)
  if due_back(loans, book, day) is not none { fail Refusal.on_loan }
  if stack.has(book) { fail Refusal.already_picked }
  if stack.size == max_books { fail Refusal.full }
  @books = stack + [book]
}

pub fn Picks.remove(edit self, book: Book) {
  claim @books == (old @books).filter(other => other != book)

  @books.retain(other => other != book)
}

// Any pick that `order` leaves out goes last.
pub fn Picks.arrange(edit self, order: [Book]) {
  claim is_permutation(@books, old @books)

  @books.sort_by(book => order.find(book) else order.size)
}

pub fn total_minutes(books: [Book]) -> Int { books.sum(book => book.minutes) }

pub fn has_no_repeats(books: [Book]) -> Bool {
  books.all(book => books.count(other => other == book) == 1)
}

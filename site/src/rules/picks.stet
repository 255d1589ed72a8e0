// The books that the librarian has picked, and the stack that they make on a given day.
import json { Json }
import ./books { Book, BookId }
import ./loans { Stock }
import ./refusals { NotStacked }
import ./sample_books { SampleBook }

pub const max_books = 5

// About as much reading as toddlers will sit through.
pub const comfortable_minutes = 18

// `books` is private, so the only way to get a stack is to ask for one day's, which leaves out what
// is on loan. A change of date or a new loan therefore can't leave a stale book in it.
pub type Picks { books: List<BookId> } where books.size <= max_books
  claim has_no_repeats(@books)

pub Picks is Json {
  version = 2
  fn upgrade(take old: PicksV1) -> Picks { Picks { books: old.books.map(book => book.first_id()) } }
}

// As they were saved when the sample's books were the only ones.
type PicksV1 { books: List<SampleBook> } where books.size <= max_books
  claim has_no_repeats(@books)

pub PicksV1 is Json

pub fn Picks.new() -> Picks { Picks { books: [] } }

// Picks the books in turn, for as long as they fit. One that's on loan is set aside, and keeps its
// place unless a later book needs it.
pub fn Picks.of(books: [BookId], stock: Stock) -> Picks {
  claim result.stack(stock) == first_five(books.filter(book => not stock.is_out(book)))
  claim every pick in result.books { books.has(pick) }
  claim if books.size <= 5 and has_no_repeats(books) { result.books == books }

  var picks = Picks()
  for at, book in books {
    invariant picks.stack(stock) == first_five(books[..at].filter(it => not stock.is_out(it)))
    invariant every pick in picks.books { books[..at].has(pick) }
    invariant if books.size <= 5 and has_no_repeats(books) { picks.books == books[..at] }

    if picks.books.has(book) or picks.stack(stock).size == max_books { continue }
    if stock.due_back(book) is none {
      picks.add(book, stock) catch _ { panic("a stack with a place takes a book that's in") }
    } else if picks.books.size < max_books {
      picks.books.push(book)
    }
  }

  picks
}

// The first five different books, in order, or all of them if there are fewer.
pub spec fn first_five(books: [BookId]) -> [BookId] {
  last = books.last() else return []
  earlier = first_five(books[..books.size - 1])
  if earlier.has(last) or earlier.size == 5 { earlier } else { earlier + [last] }
}

pub fn Picks.is_empty(self) -> Bool { @books.is_empty() }

// For claims in other modules. Code can't call this.
pub spec fn Picks.picked(self) -> [BookId] { @books }

pub fn Picks.stack(self, stock: Stock) -> List<BookId> {
  claim every book in result { not stock.is_out(book) }
  claim result == @books.filter(book => not stock.is_out(book))
  claim result.size <= 5 and has_no_repeats(result)

  @books.filter(book => stock.due_back(book) is none)
}

// The picks that are out on that day. They return to the stack if the day or the loan changes.
pub fn Picks.set_aside(self, stock: Stock) -> List<BookId> {
  claim result == @books.filter(book => stock.is_out(book))

  @books.filter(book => stock.due_back(book) is not none)
}

// Puts the book last in that day's stack. If there are five picks already, it takes the place of
// the last that was set aside.
pub fn Picks.add(edit self, book: BookId, stock: Stock) {
  spec before = old @stack(stock)
  claim fails == (stock.is_out(book) or before.has(book) or before.size == 5)
  claim if fails { identical(self, old self) } else { @stack(stock) == before + [book] }

  // No pick is lost, except for one that has to make room.
  claim if (old @books).size < 5 {
    every pick in old @books { @books.has(pick) }
  }

  claim @books.size >= (old @books).size
  claim every pick in @books { pick == book or (old @books).has(pick) }

  stack = @stack(stock)
  if stock.due_back(book) is not none { fail NotStacked.on_loan }
  if stack.has(book) { fail NotStacked.already_picked }
  if stack.size == max_books { fail NotStacked.full }
  if @books.size == max_books {
    spare = @books.find_last_where(pick => stock.due_back(pick) is not none)
      else panic("a stack that's short of its picks has one set aside")
    spec picks = @books
    _ = @books.remove(spare)
    prove picks == picks[..spare] + [picks[spare]] + picks[spare + 1..]
    prove @stack(stock) == stack
  }

  prove not @books.has(book) and has_no_repeats(@books)
  @books.push(book)
}

pub fn Picks.remove(edit self, books: [BookId]) {
  claim @books == (old @books).filter(pick => not books.has(pick))

  @books.retain(pick => not books.has(pick))
}

// Any pick that `order` leaves out goes last.
pub fn Picks.arrange(edit self, order: [BookId]) {
  claim is_permutation(@books, old @books)
  claim every later in 0..@books.size {
    every earlier in 0..later {
      if order.find(@books[later]) is some(place) { order[..=place].has(@books[earlier]) }
    }
  }

  @books.sort_by(book => order.find(book) else order.size)
}

pub fn total_minutes(books: [Book]) -> Int { books.sum(book => book.minutes) }

pub fn has_no_repeats<T: Equal>(books: [T]) -> Bool {
  books.all(book => books.count(other => other == book) == 1)
}

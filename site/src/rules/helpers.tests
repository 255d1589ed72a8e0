import time { Date }
import ./books { Book, BookId }
import ./families { Child, ChildId }
import ./listeners { Group }
import ./loans { Loan, Stock }
import ./sample_books { SampleBook }
import ./sessions { Session }

// This is the day on which the simulated browser starts, so the page tests count from it too.
pub const today = Date { year: 2027, month: 3, day: 1 }

pub fn in_days(count: Int) -> Date { today.plus_days(count) else panic("no such day") }

// These give the sample's books as they are on a first visit.
pub fn id_for(book: SampleBook) -> BookId { book.first_id() }
pub fn ids_for(books: [SampleBook]) -> List<BookId> { books.map(id_for) }
pub fn books_for(samples: [SampleBook]) -> List<Book> { samples.map(sample => sample.book()) }

pub fn session(days_ago: Int, books: [SampleBook], children: [Int]) -> Session {
  Session {
    id: 0,
    day: in_days(-days_ago),
    books: ids_for(books),
    children: children.map(id => ChildId(id)),
  }
}

// The children's ids run from 1 to `size`, and books rest for four weeks.
pub fn group_of(size: Size, sessions: List<Session>) -> Group {
  children = List.filled_by(size, i => Child { id: ChildId(i + 1), name: "Child {i + 1}" })
  Group { children, day: today, rest_weeks: 4, sessions }
}

pub fn stock_with(loans: List<Loan>, days_ahead: Int = 0) -> Stock {
  Stock { loans, day: in_days(days_ahead), today }
}

pub const all_in = stock_with([])

// The story hours that have been held, which are the only record of who has heard what.
import json { Json }
import time { Date }
import ./books { BookId }
import ./families { ChildId }
import ./sample_books { SampleBook }

// `children` are those who came, who may not be the ones that were expected.
pub data Session { key id: Int, day: Date, books: List<BookId>, children: List<ChildId> }

pub Session is Json {
  version = 2
  fn upgrade(take old: SessionV1) -> Session {
    books = old.books.map(book => book.first_id())
    Session { id: old.id, day: old.day, books, children: old.children }
  }
}

// As it was saved when the sample's books were the only ones.
data SessionV1 { id: Int, day: Date, books: List<SampleBook>, children: List<ChildId> }

pub SessionV1 is Json

// Why a session can't go in the history.
pub type Flaw = in_the_future | no_books | nobody_came

pub fn Session.flaw(self, today: Date) -> Flaw? {
  claim (result is none) == (@day <= today and @books.size > 0 and @children.size > 0)

  if @day > today { return :in_the_future }
  if @books.is_empty() { return :no_books }
  if @children.is_empty() { :nobody_came } else { none }
}

// Returns the day of each session, up to and including `until`, at which the child heard the book.
pub fn days_heard(sessions: [Session], child: ChildId, book: BookId, until: Date) -> List<Date> {
  claim result.size == sessions.count(it => heard_at(it, child, book, until))

  sessions
    .filter(it => it.day <= until and it.children.has(child) and it.books.has(book))
    .map(it => it.day)
}

pub fn last_heard(sessions: [Session], child: ChildId, book: BookId, until: Date) -> Date? {
  // A child has heard a book if, and only if, they came to a session where it was read.
  claim (result is not none) == any it in sessions { heard_at(it, child, book, until) }

  // The day is that of the latest such session, whatever order they were recorded in.
  claim if result is some(day) {
    any it in sessions { heard_at(it, child, book, until) and it.day == day }
      and every it in sessions {
        if heard_at(it, child, book, until) { it.day <= day }
      }
  }

  days_heard(sessions, child, book, until).max()
}

pub fn last_read(sessions: [Session], book: BookId) -> Date? {
  claim (result is not none) == any it in sessions { it.books.has(book) }
  claim if result is some(day) {
    any it in sessions { it.books.has(book) and it.day == day } and every it in sessions {
      if it.books.has(book) { it.day <= day }
    }
  }

  sessions.filter(it => it.books.has(book)).map(it => it.day).max()
}

pub spec fn heard_at(session: Session, child: ChildId, book: BookId, until: Date) -> Bool {
  session.children.has(child) and session.books.has(book) and session.day <= until
}

pub spec fn Session.without(self, id: ChildId) -> Session {
  Session { ..self, children: @children.filter(child => child != id) }
}

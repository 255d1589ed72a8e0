// The spec functions that the library's claims use. They check the code, so no code calls them.
part of library

// Whether the session is in the history, or could be brought back to it.
pub spec fn Library.remembers(self, id: Int) -> Bool {
  is_among(id, @sessions, @deleted_session_ids)
}

spec fn is_among(id: Int, sessions: [Session], deleted_ids: [Int]) -> Bool {
  deleted_ids.has(id) or any session in sessions { session.id == id }
}

// The same children have heard each book, and the same books are out, on every day.
spec fn agree_on_hearings_and_loans(a: Library, b: Library) -> Bool {
  every book: BookId {
    every child: ChildId {
      every group: Group {
        Group { ..group, sessions: a.sessions }.has_heard(child, book)
          == Group { ..group, sessions: b.sessions }.has_heard(child, book)
      }
    }
      and every days: Stock {
        Stock { ..days, loans: a.loans }.is_out(book)
          == Stock { ..days, loans: b.loans }.is_out(book)
      }
  }
}

// Lending a book, or taking it back, never changes whether another is out, on any day.
spec fn agree_on_other_books(a: Library, b: Library, book: BookId) -> Bool {
  every other: BookId {
    every days: Stock {
      other == book
        or Stock { ..days, loans: a.loans }.is_out(other)
          == Stock { ..days, loans: b.loans }.is_out(other)
    }
  }
}

// Everything that the page keeps between visits. This file says what's true of every library, and
// its parts in library/ have the methods, by subject. A method says that nothing else changes by
// claiming `self == Library { ..old self, … }`, which lists just the fields that may.
import json { Json }
import time { Date }
import ./books { Book, BookId }
import ./collection { Collection, sample_collection }
import ./families { Child, ChildId, Family, are_distinct, children_are_distinct, have_distinct_ids }
import ./listeners { Group, RestWeeks }
import ./loans { Loan, Stock }
import ./picks { Picks, first_five, has_no_repeats }
import ./plan { Plan }
import ./refusals { NotAsSeen, NotReadAgain, NotStacked, StartedOver }
import ./sessions { Session }
import ./suggest { fits, is_suitable, next_book }
import ./wishes { Wishes }

part library/books
part library/loans
part library/families
part library/planning
part library/stack
part library/history
part library/specs

pub type Library {
  // A library that was saved before it had books of its own has the sample's.
  pub readonly collection: Collection = sample_collection(),
  pub readonly families: List<Family> = [],
  pub readonly sessions: List<Session> = [],
  // The sessions that an Undo may bring back. Starting over forgets them.
  deleted_session_ids: List<Int> = [],
  pub readonly loans: List<Loan> = [],
  pub readonly plan: Plan = Plan {},
  pub readonly last_id: Int = 0,
}
  // No two children share an id, and nor do two families or two sessions.
  // allow(slow-guard): a thousand families are checked in a moment, as the library is loaded
  claim are_distinct(@families)
  // allow(slow-guard): so are ten years of daily sessions
  claim every i in 0..@sessions.size {
    every j in 0..i { @sessions[i].id != @sessions[j].id }
  }
  // Every id that's in use has been counted, and the count never goes back. So a new child can't
  // inherit the history of one who has left.
  claim every family in @families {
    family.id <= @last_id and every child in family.children { Int(child.id) <= @last_id }
  }
  claim every session in @sessions {
    session.id <= @last_id and every child in session.children { Int(child) <= @last_id }
  }
  claim every id in @deleted_session_ids { id <= @last_id }
  claim every book in @collection.books { Int(book.id) <= @last_id }
  // No session or loan names a book that the library doesn't have.
  claim every session in @sessions { @collection.has_all(session.books) }
  claim every loan in @loans { @collection.has(loan.book) }
  // Every pick is one of the library's books, and isn't withdrawn.
  claim every pick in @plan.picks.picked() {
    any book in @collection.books { book.id == pick and not book.is_withdrawn }
  }
  claim every method { @last_id >= old @last_id }
  // No book is deleted, except by starting empty, which is also the first step of starting over.
  claim every method except [start_empty] {
    every book in (old @collection).books { @collection.has(book.id) }
  }
  // A session that has been forgotten never comes back, whatever is done afterward.
  claim every method {
    every id: Int {
      if is_among(id, @sessions, @deleted_session_ids) {
        id > old @last_id or is_among(id, old @sessions, old @deleted_session_ids)
      }
    }
  }

pub Library is Json { is_saved = true }

pub fn Library.new() -> Library { Library {} }

pub fn Library.start_empty(edit self) {
  claim @collection.books.is_empty() and @families.is_empty() and @sessions.is_empty()
  claim @loans.is_empty() and @plan.picks.picked().is_empty() and @plan.wishes.theme is none

  // No Undo from before can bring a session back.
  claim every id: Int { not @remembers(id) }

  self = Library { collection: Collection(), deleted_session_ids: [], last_id: @last_id }
}

pub fn Library.skip_ids_to(edit self, id: Int) { @last_id = max(@last_id, id) }

fn Library.new_id(edit self) -> Int {
  @last_id += 1
  @last_id
}

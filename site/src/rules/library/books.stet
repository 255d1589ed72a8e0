// Adding, correcting and withdrawing books.
part of library

// Adds the book under a new id, unless another has its title and author.
pub fn Library.add_book(edit self, book: Book) {
  spec added = Book { ..book, id: BookId(old @last_id + 1) }
  claim fails
    == any other in (old @collection).books { other.title_and_author() == book.title_and_author() }
  claim if fails {
    self == old self
  } else {
    @collection.books == (old @collection).books + [added]
  }

  claim self == Library { ..old self, collection: @collection, last_id: @last_id }
  claim agree_on_hearings_and_loans(self, old self)

  // A new book is new to every child, and isn't on loan.
  claim every session in @sessions { not session.books.has(added.id) }
  claim every loan in @loans { loan.book != added.id }

  @collection.add(Book { ..book, id: BookId(@last_id + 1) })
  @last_id += 1
}

// `seen` is the book as it was when she began to correct it. Fails if it has changed or gone since,
// or if another book has the corrected title and author.
pub fn Library.correct_book(edit self, seen: Book, corrected: Book) {
  spec before = (old @collection).books
  spec kept = Book {
    ..corrected,
    id: seen.id,
    is_withdrawn: seen.is_withdrawn,
    sample: seen.sample,
  }

  spec is_unchanged = any book in before { book.is_same_as(seen) }
  claim succeeds == (is_unchanged and not (old @collection).has_another_like(kept))
  claim if fails {
    self == old self
  } else {
    @collection.books == before.map(book => if book.id == seen.id { kept } else { book })
  }

  // It keeps its sessions, its loans and its place among the picks.
  claim self == Library { ..old self, collection: @collection }
  claim agree_on_hearings_and_loans(self, old self)

  // Nothing that she hasn't seen is written over.
  claim every book in before { book.is_same_as(seen) or @collection.books.has(book) }

  @collection.correct(seen, corrected)
}

// Withdraws the book, or reinstates it.
pub fn Library.set_withdrawn(edit self, id: BookId, is_withdrawn: Bool) {
  claim succeeds == (old @collection).has(id)
  claim @collection.books == (old @collection).books.map(book => if book.id == id {
    Book { ..book, is_withdrawn }
  } else {
    book
  })

  // A withdrawn book leaves the picks, even if it's set aside, and reinstating doesn't pick it.
  claim @plan.picks.picked()
    == (old @plan).picks.picked().filter(pick => not (is_withdrawn and pick == id))
  claim self == Library {
    ..old self,
    collection: @collection,
    plan: Plan { ..old @plan, picks: @plan.picks },
  }

  claim agree_on_hearings_and_loans(self, old self)

  if not @collection.has(id) { fail StartedOver {} }
  if is_withdrawn { @plan.picks.remove([id]) }
  @collection.set_withdrawn(id, is_withdrawn)
}

// Sorts the books that suit the librarian's wishes onto the three shelves.
import time { Date }
import ./books { Book }
import ./listeners { Group, Shelf, Tally }
import ./loans { Stock }
import ./wishes { Wishes }

// A book as it stands for one group on one day. `due` is none unless it's on loan.
pub data Listing { book: Book, tally: Tally, due: Date? }

pub fn listing(book: Book, group: Group, stock: Stock) -> Listing {
  Listing { book, tally: group.tally(book.id), due: stock.due_back(book.id) }
}

// The freshest books come first, and those that are on loan come last.
pub fn books_on(
  shelf: Shelf,
  books: [Book],
  group: Group,
  wishes: Wishes,
  stock: Stock,
) -> List<Listing> {
  // A book that suits the wishes is on its own shelf and on no other, unless it's withdrawn.
  claim every book in books {
    result.any(it => it.book == book)
      == (not book.is_withdrawn and wishes.allow(book) and group.tally(book.id).shelf() == shelf)
  }

  claim every it in result {
    it.tally == group.tally(it.book.id) and (it.due is not none) == stock.is_out(it.book.id)
  }

  claim every it in result { books.has(it.book) and not it.book.is_withdrawn }
  claim every it in result { it.due == stock.due_back(it.book.id) }

  suited = books.filter(book => not book.is_withdrawn and wishes.allow(book))
  var found = suited.map(book => listing(book, group, stock))
  found.retain(it => it.tally.shelf() == shelf)
  found.sort_by(it => (it.due is not none, it.tally.recent, it.tally.rested))
  prove every it in found { it == listing(it.book, group, stock) }
  found
}

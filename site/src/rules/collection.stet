// The books that a library owns, in the order that they were added.
import json { Json }
import ./books { Book, BookId, name_key }
import ./refusals { AlreadyOwned, NotAsSeen }
import ./sample_books { SampleBook }

pub type Collection { pub readonly books: List<Book> }
  // allow(slow-guard): a thousand books are checked in a moment, as the library is loaded
  claim every i in 0..@books.size {
    every j in 0..i { @books[i].id != @books[j].id }
  }
  // allow(slow-guard): so are their titles and authors
  claim have_distinct_names(@books)

pub Collection is Json

spec fn have_distinct_names(books: [Book]) -> Bool {
  names = books.map(book => book.title_and_author())
  every i in 0..names.size {
    every j in 0..i { names[i] != names[j] }
  }
}

pub fn Collection.new() -> Collection { Collection { books: [] } }

// The sample's books as a collection, under the ids that they have on a first visit.
pub fn sample_collection() -> Collection {
  claim every book in result.books { Int(book.id) < 0 }

  var collection = Collection()
  for sample in SampleBook.all {
    collection.add(sample.book()) catch _ { panic("no two of the sample's books share a title") }
  }

  collection
}

pub fn Collection.find(self, id: BookId) -> Book? {
  claim (result is not none) == @has(id)
  claim if result is some(book) { book.id == id and @books.has(book) }

  @books.first_where(book => book.id == id)
}

pub fn Collection.has(self, id: BookId) -> Bool { @books.any(book => book.id == id) }

pub fn Collection.has_all(self, ids: [BookId]) -> Bool { ids.all(id => @has(id)) }

pub fn Collection.is_in_use(self, id: BookId) -> Bool {
  @books.any(book => book.id == id and not book.is_withdrawn)
}

// A form that was left open may name a book that has gone, which is left out.
pub fn Collection.find_all(self, ids: [BookId]) -> List<Book> { ids.filter_map(id => @find(id)) }

// The books that share a title with another, and so need their authors to be told apart.
pub fn Collection.namesakes(self) -> Set<BookId> {
  var by_title = Map<Text, List<BookId>>()
  for book in @books {
    by_title.get_or_insert(name_key(book.title), []).push(book.id)
  }

  Set.of(by_title.values().filter(ids => ids.size > 1).flat_map(ids => ids))
}

pub fn Collection.add(edit self, book: Book) {
  require not @has(book.id)
  claim fails == (old self).has_another_like(book)
  claim @books == if fails { old @books } else { old @books + [book] }

  @refuse_another_like(book)
  @books.push(book)
}

// `seen` is the book as it was when she began to correct it.
pub fn Collection.correct(edit self, seen: Book, corrected: Book) {
  spec kept = seen.corrected_to(corrected)
  spec is_unchanged = any book in old @books { book.is_same_as(seen) }
  claim succeeds == (is_unchanged and not (old self).has_another_like(kept))
  claim if fails {
    self == old self
  } else {
    @books == (old @books).map(book => if book.id == seen.id { kept } else { book })
  }

  at = @books.find_where(book => book.is_same_as(seen)) else fail NotAsSeen {}
  book = seen.corrected_to(corrected)
  @refuse_another_like(book)
  @books[at] = book
}

pub fn Collection.set_withdrawn(edit self, id: BookId, is_withdrawn: Bool) {
  claim @books
    == (old @books).map(book => if book.id == id { Book { ..book, is_withdrawn } } else { book })

  at = @books.find_where(book => book.id == id) else return
  @books[at].is_withdrawn = is_withdrawn
}

pub spec fn Collection.has_another_like(self, book: Book) -> Bool {
  any other in @books {
    other.id != book.id and other.title_and_author() == book.title_and_author()
  }
}

fn Collection.refuse_another_like(self, book: Book) {
  name = book.title_and_author()
  for other in @books {
    if other.id != book.id and other.title_and_author() == name {
      fail AlreadyOwned { book: other }
    }
  }
}

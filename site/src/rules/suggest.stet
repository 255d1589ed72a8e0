// Suggests books for the stack.
import ./books { Book }
import ./finder { Listing, listing }
import ./listeners { Group, Shelf }
import ./loans { Stock }
import ./picks { comfortable_minutes, total_minutes }
import ./wishes { Wishes }

// The first aim is that every child hears something new, and the second that there's one old
// favorite. Ties go to the book that fewest have just heard, and then to the liveliest.
pub fn next_book(
  books: [Book],
  stack: [Book],
  group: Group,
  wishes: Wishes,
  stock: Stock,
) -> Book? {
  claim if result is some(book) {
    books.has(book) and is_suitable(book, group, wishes, stock) and fits(book, stack)
  }

  claim if result is none {
    every book in books {
      not (is_suitable(book, group, wishes, stock) and fits(book, stack))
    }
  }

  waiting = Group { ..group, children: group.with_nothing_new(stack) }
  has_favorite = stack.any(book => group.tally(book.id).shelf() != :new_to_most)
  wanted: Shelf = if has_favorite { :new_to_most } else { :ready }

  listings = books.map(book => listing(book, group, stock))
  candidates = listings.filter(it => wishes.allow(it.book) and could_join(stack, it))
  best = try candidates.min_by(it => {
    (-waiting.tally(it.book.id).new, it.tally.shelf() != wanted, it.tally.recent, -it.book.chances)
  })

  best.book
}

fn could_join(stack: [Book], candidate: Listing) -> Bool {
  not candidate.book.is_withdrawn
    and candidate.due is none
    and candidate.tally.shelf() != :too_recent
    and not stack.has(candidate.book)
    and total_minutes(stack) + candidate.book.minutes <= comfortable_minutes
}

pub spec fn is_suitable(book: Book, group: Group, wishes: Wishes, stock: Stock) -> Bool {
  not book.is_withdrawn
    and wishes.allow(book)
    and not stock.is_out(book.id)
    and group.tally(book.id).shelf() != :too_recent
}

pub spec fn fits(book: Book, stack: [Book]) -> Bool {
  not stack.has(book) and stack.sum(it => it.minutes) + book.minutes <= 18
}

// One child's story hours, summed up.
import time { Date }
import ./books { Book }
import ./families { ChildId }
import ./sessions { Session }

// `most_heard` has the book and its number of hearings, and is none until some book is heard twice.
pub data Listening { visits: Size, books_heard: Size, last_came: Date?, most_heard: (Book, Size)? }

pub fn listening(books: [Book], sessions: [Session], child: ChildId) -> Listening {
  attended = sessions.filter(session => session.children.has(child))
  hearings = books.map(book => (book, attended.count(session => session.books.has(book.id))))
  Listening {
    visits: attended.size,
    books_heard: hearings.count(((_, times)) => times > 0),
    last_came: attended.map(session => session.day).max(),
    most_heard: hearings.filter(((_, times)) => times > 1).max_by(((_, times)) => times),
  }
}

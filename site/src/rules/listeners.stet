// How well a group knows a book, and so which of the three shelves it belongs on.
import time { Date }
import ./books { Book, BookId }
import ./families { Child, ChildId }
import ./sessions { Session, heard_at, last_heard }

// How long a book rests before a child is ready for it again.
pub type RestWeeks = Int where 1 <= it <= max_rest_weeks

pub const max_rest_weeks = 12

// The children who are expected on a day, with the history that they bring.
pub data Group { children: List<Child>, day: Date, rest_weeks: RestWeeks, sessions: List<Session> }

// What a book is to one child. Those who are rested or recent are its returning listeners.
pub type Listener = new | rested | recent

pub data Tally { new: Size = 0, rested: Size = 0, recent: Size = 0 }

pub table Shelf | label: Str {
  new_to_most   | "New to most"
  ready         | "Ready to return"
  too_recent    | "Heard too recently"
}

pub fn Group.listener(self, child: ChildId, book: BookId) -> Listener {
  claim (result == :new) == not @has_heard(child, book)
  claim (result == :recent) == @has_heard_lately(child, book)

  last = last_heard(@sessions, child, book, @day) else return :new
  if @day.day_number() - last.day_number() < @rest_weeks * 7 { :recent } else { :rested }
}

pub fn Group.tally(self, book: BookId) -> Tally {
  // The new and the returning listeners add up to the group.
  claim result.new + result.returning() == @children.size
  claim result.new == @children.count(child => not @has_heard(child.id, book))
  claim result.recent == @children.count(child => @has_heard_lately(child.id, book))
  claim (result.shelf() == :too_recent) == @a_third_heard_lately(book)

  // Few sessions have any one book, so they're found once, and not once for each child.
  readings = Group { ..self, sessions: @sessions.filter(session => session.books.has(book)) }
  var tally = Tally {}
  for child in @children {
    match readings.listener(child.id, book) {
      :new => tally.new += 1
      :rested => tally.rested += 1
      :recent => tally.recent += 1
    }
  }

  tally
}

// The children who have already heard every one of these books.
pub fn Group.with_nothing_new(self, books: [Book]) -> List<Child> {
  claim result == @children.filter(child => books.all(book => @has_heard(child.id, book.id)))

  @children.filter(child => books.all(book => @listener(child.id, book.id) != :new))
}

pub fn Tally.returning(self) -> Int { @rested + @recent }

// A book is too recent once a third of the group has heard it lately, even if it's new to all the
// others. "Most" is more than half.
pub fn Tally.shelf(self) -> Shelf {
  // A third of the group is one child for every two of the others.
  claim if @recent > 0 { (result == :too_recent) == (2 * @recent >= @new + @rested) }
  claim if result != :too_recent {
    (result == :new_to_most) == (2 * @new > @new + @rested + @recent)
  }

  // A book that nobody has just heard is never held back.
  claim if @recent == 0 { result != :too_recent }

  if @recent > 0 and 3 * @recent >= @new + @returning() { return :too_recent }
  if @new > @returning() { :new_to_most } else { :ready }
}

pub spec fn Group.has_heard(self, child: ChildId, book: BookId) -> Bool {
  any session in @sessions { heard_at(session, child, book, @day) }
}

pub spec fn Group.has_heard_lately(self, child: ChildId, book: BookId) -> Bool {
  any session in @sessions {
    heard_at(session, child, book, @day)
      and session.day.day_number() + 7 * @rest_weeks > @day.day_number()
  }
}

pub spec fn Group.a_third_heard_lately(self, book: BookId) -> Bool {
  @children.size > 0
    and 3 * @children.count(child => @has_heard_lately(child.id, book)) >= @children.size
}

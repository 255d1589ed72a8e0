// Everything that the page keeps between visits.
import json { Json }
import time { Date }
import ./books { Book, BookId }
import ./collection { Collection, first_collection }
import ./families { Child, ChildId, Family, are_distinct, children_are_distinct, have_distinct_ids }
import ./listeners { Group, RestWeeks }
import ./loans { Loan, Stock }
import ./picks { Picks, Refusal, first_five, has_no_repeats }
import ./sessions { Session }
import ./suggest { fits, is_suitable, next_book }
import ./wishes { Wishes }

// The story hour that's being planned.
pub data Plan {
  chosen_day: Date? = none,
  expected: List<ChildId> = [],
  wishes: Wishes = Wishes {},
  rest_weeks: RestWeeks = 4,
  picks: Picks = Picks(),
}

// Why a session or a book that's still on the screen isn't known.
pub type StartedOver {}

// Why a session's books weren't made the stack.
pub type NotStacked = session_changed | nothing_to_stack | has_picks

pub type Library {
  // A library that was saved before it had books of its own has the sample's.
  pub readonly collection: Collection = first_collection(),
  pub readonly families: List<Family> = [],
  pub readonly sessions: List<Session> = [],
  // The sessions that an Undo may bring back. Starting over forgets them.
  deleted_session_ids: List<Int> = [],
  pub readonly loans: List<Loan> = [],
  pub readonly plan: Plan = Plan {},
  pub readonly last_id: Int = 0,
}
  // No two children share an id, and nor do two families or two sessions.
  // allow(slow-guard): a thousand families are checked in a moment, as the library is loaded
  claim are_distinct(@families)
  // allow(slow-guard): so are ten years of daily sessions
  claim every i in 0..@sessions.size {
    every j in 0..i { @sessions[i].id != @sessions[j].id }
  }
  // Every id that's in use has been counted, and the count never goes back. So a new child can't
  // inherit the history of one who has left.
  claim every family in @families {
    family.id <= @last_id and every child in family.children { Int(child.id) <= @last_id }
  }
  claim every session in @sessions {
    session.id <= @last_id and every child in session.children { Int(child) <= @last_id }
  }
  claim every id in @deleted_session_ids { id <= @last_id }
  claim every book in @collection.books { Int(book.id) <= @last_id }
  // No session or loan names a book that the library doesn't have.
  claim every session in @sessions { @collection.has_all(session.books) }
  claim every loan in @loans { @collection.has(loan.book) }
  // Every pick is one of the library's books, and isn't withdrawn.
  claim every pick in @plan.picks.picked() {
    any book in @collection.books { book.id == pick and not book.is_withdrawn }
  }
  claim every method { @last_id >= old @last_id }
  // No book is deleted, except by starting over.
  claim every method except [clear] {
    every book in (old @collection).books { @collection.has(book.id) }
  }
  // A session that has been forgotten never comes back, whatever is done afterward.
  claim every method {
    every id: Int {
      if is_among(id, @sessions, @deleted_session_ids) {
        id > old @last_id or is_among(id, old @sessions, old @deleted_session_ids)
      }
    }
  }

pub Library is Json { is_saved = true }

pub fn Library.new() -> Library { Library {} }

// Whether the session is in the history, or could be brought back to it.
pub spec fn Library.remembers(self, id: Int) -> Bool {
  is_among(id, @sessions, @deleted_session_ids)
}

spec fn is_among(id: Int, sessions: [Session], deleted_ids: [Int]) -> Bool {
  deleted_ids.has(id) or any session in sessions { session.id == id }
}

// A plan for a day that has gone by moves on to today.
pub fn Plan.day(self, today: Date) -> Date {
  claim result >= today and (result == today or @chosen_day == result)
  claim if @chosen_day is some(chosen) { result >= chosen }

  if @chosen_day is some(day) and day > today { day } else { today }
}

pub fn Plan.set_expected(edit self, children: [ChildId], is_expected: Bool) {
  claim every id: ChildId {
    @expected.has(id) == if children.has(id) { is_expected } else { (old @expected).has(id) }
  }

  claim self == Plan { ..old self, expected: @expected }

  @expected.retain(id => not children.has(id))
  if is_expected { @expected.extend(children) }
}

pub fn Library.set_expected(edit self, children: [ChildId], is_expected: Bool) {
  @plan.set_expected(children, is_expected)
}

pub fn Library.set_day(edit self, day: Date) { @plan.chosen_day = day }
pub fn Library.set_wishes(edit self, wishes: Wishes) { @plan.wishes = wishes }
pub fn Library.set_rest_weeks(edit self, weeks: RestWeeks) { @plan.rest_weeks = weeks }

pub fn Library.children(self) -> List<Child> { @families.flat_map(family => family.children) }

// A form or an Undo may still name a child who has since been removed.
pub fn Library.still_here(self, ids: [ChildId]) -> List<ChildId> {
  claim every id: ChildId {
    result.has(id)
      == (ids.has(id) and any family in @families {
        any child in family.children { child.id == id }
      })
  }

  ids.filter(id => @families.any(family => family.children.any(child => child.id == id)))
}

// Whether the session is there, and is as she saw it.
fn Library.still_has(self, seen: Session) -> Bool {
  claim result == any session in @sessions { @is_as_seen(session, seen) }
  claim if @sessions.has(seen) { result }

  @sessions.any(session => @is_as_seen(session, seen))
}

// The order of the books matters, and that of the children doesn't. An old save may have a child on
// a register who has left, and whom she therefore can't have seen.
fn Library.is_as_seen(self, session: Session, seen: Session) -> Bool {
  claim result
    == (session.id == seen.id
      and session.day == seen.day
      and session.books == seen.books
      and every id: ChildId {
        session.children.has(id) == seen.children.has(id)
          or (session.children.has(id) and every family in @families {
            every child in family.children { child.id != id }
          })
      })

  session == Session { ..seen, children: session.children }
    and seen.children.all(id => session.children.has(id))
    and @still_here(session.children).all(id => seen.children.has(id))
}

pub fn Library.group(self, today: Date) -> Group {
  claim result.sessions == @sessions and result.day == @plan.day(today)
  claim result.rest_weeks == @plan.rest_weeks

  // Nobody is counted twice, and nobody who has left is counted at all.
  claim have_distinct_ids(result.children)
  claim every child in result.children {
    any family in @families { family.children.has(child) }
  }

  claim every child in result.children { @plan.expected.has(child.id) }
  claim every family in @families {
    every child in family.children { result.children.has(child) == @plan.expected.has(child.id) }
  }

  proof children_are_distinct(@families)
  Group {
    children: @children().filter(child => @plan.expected.has(child.id)),
    day: @plan.day(today),
    rest_weeks: @plan.rest_weeks,
    sessions: @sessions,
  }
}

pub fn Library.stock(self, today: Date) -> Stock {
  // The loans are judged for the same day as the listeners.
  claim result.loans == @loans and result.day == @group(today).day and result.today == today

  Stock { loans: @loans, day: @plan.day(today), today }
}

pub fn Library.stack(self, today: Date) -> List<Book> {
  claim every book in result { not @stock(today).is_out(book.id) }
  claim every book in result { @collection.books.has(book) and not book.is_withdrawn }

  // She's never sent for a book that goes out before the story hour, unless it's still expected
  // back in time.
  claim every loan in @loans {
    if result.any(book => book.id == loan.book) and loan.from <= @plan.day(today) {
      today <= loan.due < @plan.day(today)
    }
  }

  // Every other pick is there, in the order that she chose.
  claim result.map(book => book.id)
    == @plan.picks.picked().filter(book => not @stock(today).is_out(book))
  claim result.size <= 5 and has_no_repeats(result)

  ids = @plan.picks.stack(@stock(today))
  books = @collection.find_all(ids)
  prove books.map(book => book.id) == ids
  prove every i in 0..books.size {
    every j in 0..i { books[i].id != books[j].id }
  }

  books
}

pub fn Library.add_to_stack(edit self, id: BookId, today: Date) {
  spec before = old @stack(today)
  claim if @collection.find(id) is some(book) {
    fails == (book.is_withdrawn or @stock(today).is_out(id) or before.has(book) or before.size == 5)
      and (fails or @stack(today) == before + [book])
  } else {
    fails
  }

  claim if fails { self == old self }
  claim differ_only_in_picks(self, old self)

  wanted = @collection.find(id) else fail StartedOver {}
  if wanted.is_withdrawn { fail Refusal.withdrawn }
  stock = @stock(today)
  @plan.picks.add(id, stock)
}

pub fn Library.remove_from_stack(edit self, book: BookId) { @plan.picks.remove([book]) }

pub fn Library.arrange_stack(edit self, order: [BookId]) {
  claim is_permutation(@plan.picks.picked(), (old @plan).picks.picked())
  claim every later in 0..@plan.picks.picked().size {
    every earlier in 0..later {
      if order.find(@plan.picks.picked()[later]) is some(place) {
        order[..=place].has(@plan.picks.picked()[earlier])
      }
    }
  }

  @plan.picks.arrange(order)
}

// Adds up to `count` books after those that are there, and returns how many it found.
pub fn Library.add_suggestions(edit self, count: Size, today: Date) -> Size {
  spec before = old @stack(today)
  spec listeners = old @group(today)
  claim result <= count and @stack(today).size == before.size + result
  claim @stack(today)[..before.size] == before
  claim every book in @stack(today) {
    before.has(book) or is_suitable(book, listeners, @plan.wishes, @stock(today))
  }

  // A book that a third or more of the group heard within the weeks of rest is never suggested.
  claim every book in @stack(today) {
    before.has(book) or not listeners.a_third_heard_lately(book.id)
  }

  claim if result > 0 { @stack(today).sum(book => book.minutes) <= 18 } else { self == old self }
  claim differ_only_in_picks(self, old self)

  // It stops short only if the stack is full, or no suitable book is left that fits.
  claim if result < count and @stack(today).size < 5 {
    every book in @collection.books {
      not (is_suitable(book, listeners, @plan.wishes, @stock(today)) and fits(book, @stack(today)))
    }
  }

  group = @group(today)
  for added in 0..count {
    invariant if added > 0 {
      @stack(today).sum(book => book.minutes) <= 18
    } else {
      self == old self
    }

    invariant differ_only_in_picks(self, old self)
    invariant every book in @stack(today) {
      before.has(book) or is_suitable(book, group, @plan.wishes, @stock(today))
    }

    book = next_book(@collection.books, @stack(today), group, @plan.wishes, @stock(today))
      else return added
    prove @collection.find(book.id) == book
    @add_to_stack(book.id, today) catch _ { return added }
  }

  count
}

// Makes a past session's books the picks. `seen` is that session as it was when she chose it.
pub fn Library.read_again(edit self, seen: Session, may_replace: Bool, today: Date) {
  spec in_use = seen.books.filter(id => any book in (old @collection).books {
    book.id == id and not book.is_withdrawn
  })

  spec available = in_use.filter(id => not (old @stock(today)).is_out(id))
  claim succeeds
    == ((old self).still_has(seen)
      and not available.is_empty()
      and (may_replace or (old @plan).picks.picked().is_empty()))
  claim if fails {
    self == old self
  } else {
    @stack(today).map(book => book.id) == first_five(available)
  }

  // No earlier pick lingers, and where all the books fit, one that's on loan keeps its place.
  claim if succeeds {
    every pick in @plan.picks.picked() { seen.books.has(pick) }
  }

  claim if succeeds and in_use.size <= 5 and has_no_repeats(in_use) {
    @plan.picks.picked() == in_use
  }

  claim self == Library { ..old self, plan: Plan { ..old @plan, picks: @plan.picks } }
  claim agree_on_hearings_and_loans(self, old self)

  // She never loses a pick without agreeing to it, or for the sake of an empty stack.
  claim every pick in (old @plan).picks.picked() {
    @plan.picks.picked().has(pick) or (may_replace and not @stack(today).is_empty())
  }

  if not @still_has(seen) { fail NotStacked.session_changed }
  stock = @stock(today)
  picks = Picks.of(seen.books.filter(id => @collection.is_in_use(id)), stock)
  if picks.stack(stock).is_empty() { fail NotStacked.nothing_to_stack }
  if not (may_replace or @plan.picks.is_empty()) { fail NotStacked.has_picks }
  @plan.picks = picks
}

spec fn differ_only_in_picks(a: Library, b: Library) -> Bool {
  a.collection == b.collection
    and a.families == b.families
    and a.sessions == b.sessions
    and a.loans == b.loans
    and a.plan == Plan { ..b.plan, picks: a.plan.picks }
}

pub fn Library.add_loan(edit self, loan: Loan) {
  claim succeeds == @collection.has(loan.book)
  claim @loans == if succeeds { old @loans + [loan] } else { old @loans }
  claim self == Library { ..old self, loans: @loans }
  claim agree_on_other_books(self, old self, loan.book)

  if not @collection.has(loan.book) { fail StartedOver {} }
  @loans.push(loan)
}

// Loans of one book for the same days can't be told apart, so they end together.
pub fn Library.end_loan(edit self, loan: Loan) {
  claim @loans == (old @loans).filter(other => other != loan)
  claim self == Library { ..old self, loans: @loans }
  claim agree_on_other_books(self, old self, loan.book)

  @loans.retain(other => other != loan)
}

// Lending a book, or taking it back, never changes whether another is out, on any day.
spec fn agree_on_other_books(a: Library, b: Library, book: BookId) -> Bool {
  every other: BookId {
    every days: Stock {
      other == book
        or Stock { ..days, loans: a.loans }.is_out(other)
          == Stock { ..days, loans: b.loans }.is_out(other)
    }
  }
}

// Adds the book under a new id, unless another has its title and author.
pub fn Library.add_book(edit self, book: Book) {
  spec added = Book { ..book, id: BookId(old @last_id + 1) }
  claim fails
    == any other in (old @collection).books { other.title_and_author() == book.title_and_author() }
  claim if fails {
    self == old self
  } else {
    @collection.books == (old @collection).books + [added]
  }

  claim self == Library { ..old self, collection: @collection, last_id: @last_id }
  claim agree_on_hearings_and_loans(self, old self)

  // A new book is new to every child, and isn't on loan.
  claim every session in @sessions { not session.books.has(added.id) }
  claim every loan in @loans { loan.book != added.id }

  @collection.add(Book { ..book, id: BookId(@last_id + 1) })
  @last_id += 1
}

// `seen` is the book as it was when she began to correct it. Fails if it has changed or gone since,
// or if another book has the corrected title and author.
pub fn Library.correct_book(edit self, seen: Book, corrected: Book) {
  spec before = (old @collection).books
  spec kept = Book {
    ..corrected,
    id: seen.id,
    is_withdrawn: seen.is_withdrawn,
    sample: seen.sample,
  }

  spec is_unchanged = any book in before { book.is_same_as(seen) }
  claim succeeds == (is_unchanged and not (old @collection).has_another_like(kept))
  claim if fails {
    self == old self
  } else {
    @collection.books == before.map(book => if book.id == seen.id { kept } else { book })
  }

  // It keeps its sessions, its loans and its place among the picks.
  claim self == Library { ..old self, collection: @collection }
  claim agree_on_hearings_and_loans(self, old self)

  // Nothing that she hasn't seen is written over.
  claim every book in before { book.is_same_as(seen) or @collection.books.has(book) }

  @collection.correct(seen, corrected)
}

// Withdraws the book, or reinstates it.
pub fn Library.set_withdrawn(edit self, id: BookId, is_withdrawn: Bool) {
  claim succeeds == (old @collection).has(id)
  claim @collection.books == (old @collection).books.map(book => if book.id == id {
    Book { ..book, is_withdrawn }
  } else {
    book
  })

  // A withdrawn book leaves the picks, even if it's set aside, and reinstating doesn't pick it.
  claim @plan.picks.picked()
    == (old @plan).picks.picked().filter(pick => not (is_withdrawn and pick == id))
  claim self == Library {
    ..old self,
    collection: @collection,
    plan: Plan { ..old @plan, picks: @plan.picks },
  }

  claim agree_on_hearings_and_loans(self, old self)

  if not @collection.has(id) { fail StartedOver {} }
  if is_withdrawn { @plan.picks.remove([id]) }
  @collection.set_withdrawn(id, is_withdrawn)
}

// The same children have heard each book, and the same books are out, on every day.
spec fn agree_on_hearings_and_loans(a: Library, b: Library) -> Bool {
  every book: BookId {
    every child: ChildId {
      every group: Group {
        Group { ..group, sessions: a.sessions }.has_heard(child, book)
          == Group { ..group, sessions: b.sessions }.has_heard(child, book)
      }
    }
      and every days: Stock {
        Stock { ..days, loans: a.loans }.is_out(book)
          == Stock { ..days, loans: b.loans }.is_out(book)
      }
  }
}

pub fn Library.add_family(edit self, name: Str, child_names: [Text]) -> Family {
  claim result.name == name and result.children.map(child => child.name) == child_names
  claim @families == old @families + [result]
  claim @sessions == old @sessions and @loans == old @loans and @plan == old @plan
  claim result.id > old @last_id and every child in result.children { Int(child.id) > old @last_id }

  // A child who has just joined has heard nothing.
  claim every child in result.children {
    every session in @sessions { not session.children.has(child.id) }
  }

  var family = Family { id: @new_id(), name, children: [] }
  for child_name in child_names {
    invariant every child in family.children { old @last_id < Int(child.id) <= @last_id }

    family.children.push(Child { id: ChildId(@new_id()), name: child_name })
  }

  @families.push(family)
  family
}

// A family goes when its last child does.
pub fn Library.remove_child(edit self, id: ChildId) {
  // The child leaves their family, the register of every session and the plan.
  claim @families == (old @families).map(it => it.without(id)).filter(it => it.children.size > 0)
  claim @sessions == (old @sessions).map(it => it.without(id))
  claim not @plan.expected.has(id)

  // Nobody else loses their place, their tick or a session that they came to.
  claim every family in old @families {
    every child in family.children { @children().has(child) == (child.id != id) }
  }

  claim every other: ChildId {
    if other != id { @plan.expected.has(other) == (old @plan).expected.has(other) }
  }

  claim every i in 0..@sessions.size {
    every other in (old @sessions)[i].children { @sessions[i].children.has(other) == (other != id) }
  }

  claim @loans == old @loans and @plan == Plan { ..old @plan, expected: @plan.expected }

  for edit family in @families { family.children.retain(child => child.id != id) }
  for edit session in @sessions { session.children.retain(child => child != id) }
  prove @families == (old @families).map(it => it.without(id))
  prove every family in @families {
    every child in family.children { child.id != id }
  }

  @families.retain(family => not family.children.is_empty())
  prove every family in old @families {
    every child in family.children {
      if child.id != id {
        @families.has(family.without(id)) and family.without(id).children.has(child)
      }
    }
  }

  @plan.set_expected([id], false)
}

pub fn Library.add_session(edit self, day: Date, books: List<BookId>, children: List<ChildId>) {
  require @collection.has_all(books)
  claim @sessions
    == old @sessions + [Session { id: @last_id, day, books, children: old @still_here(children) }]
  claim @last_id > old @last_id
  claim @families == old @families and @loans == old @loans and @plan == old @plan

  came = @still_here(children)
  id = @new_id()
  @sessions.push(Session { id, day, books, children: came })
}

// Records the session under a new id, and takes its books out of the picks. Fails if one of them
// went when the library started over.
pub fn Library.finish_story_hour(edit self, session: Session) {
  spec kept = Session { ..session, children: old @still_here(session.children) }
  claim succeeds == @collection.has_all(session.books)
  claim if fails {
    self == old self
  } else {
    @sessions == old @sessions + [Session { ..kept, id: @last_id }]
  }

  claim @plan == Plan { ..old @plan, picks: @plan.picks }
  claim @families == old @families and @loans == old @loans

  // Just the picks that were read go. The rest stay in order, whether or not they're set aside.
  claim if succeeds {
    @plan.picks.picked() == (old @plan).picks.picked().filter(book => not session.books.has(book))
  }

  // Nobody forgets a book because another story hour was held, even on the same day.
  claim every earlier in old @sessions { @sessions.has(earlier) }

  if not @collection.has_all(session.books) { fail StartedOver {} }
  @add_session(session.day, session.books, session.children)
  @plan.picks.remove(session.books)
}

pub fn Library.delete_session(edit self, id: Int) {
  claim @sessions == (old @sessions).filter(session => session.id != id)
  claim self
    == Library { ..old self, sessions: @sessions, deleted_session_ids: @deleted_session_ids }
  claim every other: Int { @remembers(other) == (old self).remembers(other) }

  if @sessions.any(session => session.id == id) { @deleted_session_ids.push(id) }
  @sessions.retain(session => session.id != id)
}

// `seen` is the session as it was when she began to correct it. Returns false if it has been
// changed or deleted since, or if one of the corrected books has gone.
pub fn Library.correct_session(edit self, seen: Session, corrected: Session) -> Bool {
  spec kept = Session { ..corrected, id: seen.id, children: old @still_here(corrected.children) }
  claim result == ((old self).still_has(seen) and @collection.has_all(corrected.books))
  claim if result {
    @sessions == (old @sessions).filter(other => other.id != seen.id) + [kept]
  }

  claim if not result { self == old self }
  claim @families == old @families and @loans == old @loans and @plan == old @plan

  // Nothing that she hasn't seen is written over, and nothing that was deleted comes back.
  claim every other in old @sessions { (old self).is_as_seen(other, seen) or @sessions.has(other) }
  claim every session in @sessions {
    any earlier in old @sessions { earlier.id == session.id }
  }

  if not (@still_has(seen) and @collection.has_all(corrected.books)) { return false }
  came = @still_here(corrected.children)
  @sessions.retain(other => other.id != seen.id)
  @sessions.push(Session { ..corrected, id: seen.id, children: came })
  true
}

// Brings back a session that was deleted, unless it's back already. A child who has left since
// stays off it. Fails if it wasn't deleted from this library, but from one that this has replaced.
pub fn Library.restore_session(edit self, session: Session) {
  spec kept = Session { ..session, children: old @still_here(session.children) }
  spec is_back = any other in old @sessions { other.id == session.id }
  claim succeeds == ((old self).remembers(session.id) and @collection.has_all(session.books))
  claim if fails or is_back { self == old self } else { @sessions == old @sessions + [kept] }
  claim @families == old @families and @loans == old @loans and @plan == old @plan
  claim every other in old @sessions { @sessions.has(other) }

  if not @collection.has_all(session.books) { fail StartedOver {} }
  if @sessions.any(other => other.id == session.id) { return }
  if not @deleted_session_ids.has(session.id) { fail StartedOver {} }
  came = @still_here(session.children)
  @deleted_session_ids.retain(id => id != session.id)
  @sessions.push(Session { ..session, children: came })
}

pub fn Library.clear(edit self) {
  claim @collection.books.is_empty() and @families.is_empty() and @sessions.is_empty()
  claim @loans.is_empty() and @plan.picks.picked().is_empty() and @plan.wishes.theme is none

  // No Undo from before can bring a session back.
  claim every id: Int { not @remembers(id) }

  self = Library { collection: Collection(), deleted_session_ids: [], last_id: @last_id }
}

pub fn Library.skip_ids_to(edit self, id: Int) { @last_id = max(@last_id, id) }

fn Library.new_id(edit self) -> Int {
  @last_id += 1
  @last_id
}

// Everything that the page keeps between visits.
import json { Json }
import time { Date }
import ./books { Book }
import ./families { Child, ChildId, Family }
import ./listeners { Group, RestWeeks }
import ./loans { Loan, is_out }
import ./picks { Picks }
import ./sessions { Session }
import ./suggest { next_book }
import ./wishes { Wishes }

// The story hour that's being planned.
pub data Plan {
  chosen_day: Date? = none,
  expected: List<ChildId> = [],
  wishes: Wishes = Wishes {},
  rest_weeks: RestWeeks = 4,
  picks: Picks = Picks(),
}

pub data Library {
  families: List<Family> = [],
  sessions: List<Session> = [],
  loans: List<Loan> = [],
  plan: Plan = Plan {},
  // Ids are never reused, so a new child can't inherit the history of one who has left.
  last_id: Int = 0,
}

pub Library is Json

// A plan for a day that has gone by moves on to today.
pub fn Plan.day(self, today: Date) -> Date {
  if @chosen_day is some(day) and day > today { day } else { today }
}

pub fn Plan.set_expected(edit self, children: [ChildId], is_expected: Bool) {
  claim every id: ChildId {
    @expected.has(id) == if children.has(id) { is_expected } else { (old @expected).has(id) }
  }

  claim self == Plan { ..old self, expected: @expected }

  @expected.retain(id => not children.has(id))
  if is_expected { @expected.extend(children) }
}

pub fn Library.children(self) -> List<Child> { @families.flat_map(family => family.children) }

pub fn Library.group(self, today: Date) -> Group {
  claim result.sessions == @sessions and result.day == @plan.day(today)
  claim every child in result.children { @plan.expected.has(child.id) }
  claim every family in @families {
    every child in family.children { result.children.has(child) == @plan.expected.has(child.id) }
  }

  Group {
    children: @children().filter(child => @plan.expected.has(child.id)),
    day: @plan.day(today),
    rest_weeks: @plan.rest_weeks,
    sessions: @sessions,
  }
}

pub fn Library.stack(self, today: Date) -> List<Book> {
  claim every book in result { not is_out(@loans, book, @plan.day(today)) }

  @plan.picks.stack(@loans, @plan.day(today))
}

pub fn Library.add_to_stack(edit self, book: Book, today: Date) {
  day = @plan.day(today)
  @plan.picks.add(book, @loans, day)
}

// Adds up to `count` books after those that are there, and returns how many it found.
pub fn Library.add_suggestions(edit self, count: Size, today: Date) -> Size {
  group = @group(today)
  for added in 0..count {
    book = next_book(@stack(today), group, @plan.wishes, @loans) else return added
    @add_to_stack(book, today) catch _ { return added }
  }

  count
}

pub fn Library.add_family(edit self, name: Str, child_names: [Text]) -> Family {
  var family = Family { id: @new_id(), name, children: [] }
  for child_name in child_names {
    family.children.push(Child { id: ChildId(@new_id()), name: child_name })
  }

  @families.push(family)
  family
}

// A family goes when its last child does.
pub fn Library.remove_child(edit self, id: ChildId) {
  // The child leaves their family, the register of every session and the plan.
  claim @families == (old @families).map(it => it.without(id)).filter(it => it.children.size > 0)
  claim @sessions == (old @sessions).map(it => it.without(id))
  claim not @plan.expected.has(id)

  // Nobody else loses their place, their tick or a session that they came to.
  claim every family in old @families {
    every child in family.children { @children().has(child) == (child.id != id) }
  }
  claim every other: ChildId {
    if other != id { @plan.expected.has(other) == (old @plan).expected.has(other) }
  }
  claim every i in 0..@sessions.size {
    every other in (old @sessions)[i].children { @sessions[i].children.has(other) == (other != id) }
  }
  claim @loans == old @loans and @plan == Plan { ..old @plan, expected: @plan.expected }

  for edit family in @families { family.children.retain(child => child.id != id) }
  for edit session in @sessions { session.children.retain(child => child != id) }
  prove @families == (old @families).map(it => it.without(id))
  @families.retain(family => not family.children.is_empty())
  @plan.set_expected([id], false)
}

pub fn Library.add_session(edit self, day: Date, books: List<Book>, children: List<ChildId>) {
  claim @sessions == old @sessions + [Session { id: @last_id, day, books, children }]
  claim self == Library { ..old self, sessions: @sessions, last_id: @last_id }

  id = @new_id()
  @sessions.push(Session { id, day, books, children })
}

// Records the session under a new id, and clears the stack for the next one.
pub fn Library.finish_story_hour(edit self, session: Session) {
  claim @sessions == old @sessions + [Session { ..session, id: @last_id }]
  claim @plan == Plan { ..old @plan, picks: Picks() }
  claim @families == old @families and @loans == old @loans

  // Nobody forgets a book because another story hour was held, even on the same day.
  claim every earlier in old @sessions { @sessions.has(earlier) }

  @add_session(session.day, session.books, session.children)
  @plan.picks = Picks()
}

pub fn Library.delete_session(edit self, id: Int) {
  claim @sessions == (old @sessions).filter(session => session.id != id)
  claim self == Library { ..old self, sessions: @sessions }

  @sessions.retain(session => session.id != id)
}

// Corrects a session, or brings back one that was deleted.
pub fn Library.put_session(edit self, session: Session) {
  claim @sessions == (old @sessions).filter(other => other.id != session.id) + [session]
  claim self == Library { ..old self, sessions: @sessions }

  @delete_session(session.id)
  @sessions.push(session)
}

fn Library.new_id(edit self) -> Int {
  @last_id += 1
  @last_id
}

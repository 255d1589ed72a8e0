// Recording, correcting, deleting and bringing back sessions.
part of library

pub fn Library.add_session(edit self, day: Date, books: List<BookId>, children: List<ChildId>) {
  require @collection.has_all(books)
  claim @sessions
    == old @sessions + [Session { id: @last_id, day, books, children: old @still_here(children) }]
  claim @last_id > old @last_id
  claim self == Library { ..old self, sessions: @sessions, last_id: @last_id }

  came = @still_here(children)
  id = @new_id()
  @sessions.push(Session { id, day, books, children: came })
}

// Records the session under a new id, and takes its books out of the picks. Fails if one of them
// went when the library started over.
pub fn Library.finish_story_hour(edit self, session: Session) {
  spec kept = Session { ..session, children: old @still_here(session.children) }
  claim succeeds == @collection.has_all(session.books)
  claim if fails {
    self == old self
  } else {
    @sessions == old @sessions + [Session { ..kept, id: @last_id }]
  }

  claim self == Library {
    ..old self,
    sessions: @sessions,
    plan: Plan { ..old @plan, picks: @plan.picks },
    last_id: @last_id,
  }

  // Just the picks that were read go. The rest stay in order, whether or not they're set aside.
  claim if succeeds {
    @plan.picks.picked() == (old @plan).picks.picked().filter(book => not session.books.has(book))
  }

  // Nobody forgets a book because another story hour was held, even on the same day.
  claim every earlier in old @sessions { @sessions.has(earlier) }

  if not @collection.has_all(session.books) { fail StartedOver {} }
  @add_session(session.day, session.books, session.children)
  @plan.picks.remove(session.books)
}

// `seen` is the session as it was when she began to correct it. Fails if it has been changed or
// deleted since, or if one of the corrected books has gone.
pub fn Library.correct_session(edit self, seen: Session, corrected: Session) {
  spec kept = Session { ..corrected, id: seen.id, children: old @still_here(corrected.children) }
  claim succeeds == ((old self).still_has(seen) and @collection.has_all(corrected.books))
  claim if fails {
    self == old self
  } else {
    @sessions == (old @sessions).filter(other => other.id != seen.id) + [kept]
  }

  claim self == Library { ..old self, sessions: @sessions }

  // Nothing that she hasn't seen is written over, and nothing that was deleted comes back.
  claim every other in old @sessions { (old self).is_as_seen(other, seen) or @sessions.has(other) }
  claim every session in @sessions {
    any earlier in old @sessions { earlier.id == session.id }
  }

  if not @still_has(seen) { fail NotAsSeen {} }
  if not @collection.has_all(corrected.books) { fail StartedOver {} }
  came = @still_here(corrected.children)
  @sessions.retain(other => other.id != seen.id)
  @sessions.push(Session { ..corrected, id: seen.id, children: came })
}

// Whether the session is there, and is as she saw it.
fn Library.still_has(self, seen: Session) -> Bool {
  claim result == any session in @sessions { @is_as_seen(session, seen) }
  claim if @sessions.has(seen) { result }

  @sessions.any(session => @is_as_seen(session, seen))
}

// The order of the books matters, and that of the children doesn't. An old save may have a child on
// a register who has left, and whom she therefore can't have seen.
fn Library.is_as_seen(self, session: Session, seen: Session) -> Bool {
  claim result
    == (session.id == seen.id
      and session.day == seen.day
      and session.books == seen.books
      and every id: ChildId {
        session.children.has(id) == seen.children.has(id)
          or (session.children.has(id) and every family in @families {
            every child in family.children { child.id != id }
          })
      })

  session == Session { ..seen, children: session.children }
    and seen.children.all(id => session.children.has(id))
    and @still_here(session.children).all(id => seen.children.has(id))
}

pub fn Library.delete_session(edit self, id: Int) {
  claim @sessions == (old @sessions).filter(session => session.id != id)
  claim self
    == Library { ..old self, sessions: @sessions, deleted_session_ids: @deleted_session_ids }
  claim every other: Int { @remembers(other) == (old self).remembers(other) }

  if @sessions.any(session => session.id == id) { @deleted_session_ids.push(id) }
  @sessions.retain(session => session.id != id)
}

// Brings back a session that was deleted, unless it's back already. A child who has left since
// stays off it. Fails if it wasn't deleted from this library, but from one that this has replaced.
pub fn Library.restore_session(edit self, session: Session) {
  spec kept = Session { ..session, children: old @still_here(session.children) }
  spec is_back = any other in old @sessions { other.id == session.id }
  claim succeeds == ((old self).remembers(session.id) and @collection.has_all(session.books))
  claim if fails or is_back { self == old self } else { @sessions == old @sessions + [kept] }
  claim self
    == Library { ..old self, sessions: @sessions, deleted_session_ids: @deleted_session_ids }
  claim every other in old @sessions { @sessions.has(other) }

  if not @collection.has_all(session.books) { fail StartedOver {} }
  if @sessions.any(other => other.id == session.id) { return }
  if not @deleted_session_ids.has(session.id) { fail StartedOver {} }
  came = @still_here(session.children)
  @deleted_session_ids.retain(id => id != session.id)
  @sessions.push(Session { ..session, children: came })
}

// The stack for the planned day, and each way of changing it.
part of library

pub fn Library.stack(self, today: Date) -> List<Book> {
  claim every book in result { not @stock(today).is_out(book.id) }
  claim every book in result { @collection.books.has(book) and not book.is_withdrawn }

  // She's never sent for a book that goes out before the story hour, unless it's still expected
  // back in time.
  claim every loan in @loans {
    if result.any(book => book.id == loan.book) and loan.from <= @plan.day(today) {
      today <= loan.due < @plan.day(today)
    }
  }

  // Every other pick is there, in the order that she chose.
  claim result.map(book => book.id)
    == @plan.picks.picked().filter(book => not @stock(today).is_out(book))
  claim result.size <= 5 and has_no_repeats(result)

  ids = @plan.picks.stack(@stock(today))
  books = @collection.find_all(ids)
  prove books.map(book => book.id) == ids
  prove every i in 0..books.size {
    every j in 0..i { books[i].id != books[j].id }
  }

  books
}

pub fn Library.add_to_stack(edit self, id: BookId, today: Date) {
  spec before = old @stack(today)
  claim if @collection.find(id) is some(book) {
    fails == (book.is_withdrawn or @stock(today).is_out(id) or before.has(book) or before.size == 5)
      and (fails or @stack(today) == before + [book])
  } else {
    fails
  }

  claim if fails { self == old self }
  claim self == Library { ..old self, plan: Plan { ..old @plan, picks: @plan.picks } }

  wanted = @collection.find(id) else fail StartedOver {}
  if wanted.is_withdrawn { fail NotStacked.withdrawn }
  stock = @stock(today)
  @plan.picks.add(id, stock)
}

pub fn Library.remove_from_stack(edit self, book: BookId) { @plan.picks.remove([book]) }

pub fn Library.arrange_stack(edit self, order: [BookId]) {
  claim is_permutation(@plan.picks.picked(), (old @plan).picks.picked())
  claim every later in 0..@plan.picks.picked().size {
    every earlier in 0..later {
      if order.find(@plan.picks.picked()[later]) is some(place) {
        order[..=place].has(@plan.picks.picked()[earlier])
      }
    }
  }

  @plan.picks.arrange(order)
}

// Adds up to `count` books after those that are there, and returns how many it found.
pub fn Library.add_suggestions(edit self, count: Size, today: Date) -> Size {
  spec before = old @stack(today)
  spec listeners = old @group(today)
  claim result <= count and @stack(today).size == before.size + result
  claim @stack(today)[..before.size] == before
  claim every book in @stack(today) {
    before.has(book) or is_suitable(book, listeners, @plan.wishes, @stock(today))
  }

  // A book that a third or more of the group heard within the weeks of rest is never suggested.
  claim every book in @stack(today) {
    before.has(book) or not listeners.a_third_heard_lately(book.id)
  }

  claim if result > 0 { @stack(today).sum(book => book.minutes) <= 18 } else { self == old self }
  claim self == Library { ..old self, plan: Plan { ..old @plan, picks: @plan.picks } }

  // It stops short only if the stack is full, or no suitable book is left that fits.
  claim if result < count and @stack(today).size < 5 {
    every book in @collection.books {
      not (is_suitable(book, listeners, @plan.wishes, @stock(today)) and fits(book, @stack(today)))
    }
  }

  group = @group(today)
  for added in 0..count {
    invariant if added > 0 {
      @stack(today).sum(book => book.minutes) <= 18
    } else {
      self == old self
    }

    invariant self == Library { ..old self, plan: Plan { ..old @plan, picks: @plan.picks } }
    invariant every book in @stack(today) {
      before.has(book) or is_suitable(book, group, @plan.wishes, @stock(today))
    }

    book = next_book(@collection.books, @stack(today), group, @plan.wishes, @stock(today))
      else return added
    prove @collection.find(book.id) == book
    @add_to_stack(book.id, today) catch _ { return added }
  }

  count
}

// Makes a past session's books the picks. `seen` is that session as it was when she chose it.
pub fn Library.read_again(edit self, seen: Session, may_replace: Bool, today: Date) {
  spec in_use = seen.books.filter(id => any book in (old @collection).books {
    book.id == id and not book.is_withdrawn
  })

  spec available = in_use.filter(id => not (old @stock(today)).is_out(id))
  claim succeeds
    == ((old self).still_has(seen)
      and not available.is_empty()
      and (may_replace or (old @plan).picks.picked().is_empty()))
  claim if fails {
    self == old self
  } else {
    @stack(today).map(book => book.id) == first_five(available)
  }

  // No earlier pick lingers, and where all the books fit, one that's on loan keeps its place.
  claim if succeeds {
    every pick in @plan.picks.picked() { seen.books.has(pick) }
  }

  claim if succeeds and in_use.size <= 5 and has_no_repeats(in_use) {
    @plan.picks.picked() == in_use
  }

  claim self == Library { ..old self, plan: Plan { ..old @plan, picks: @plan.picks } }
  claim agree_on_hearings_and_loans(self, old self)

  // She never loses a pick without agreeing to it, or for the sake of an empty stack.
  claim every pick in (old @plan).picks.picked() {
    @plan.picks.picked().has(pick) or (may_replace and not @stack(today).is_empty())
  }

  if not @still_has(seen) { fail NotAsSeen {} }
  stock = @stock(today)
  picks = Picks.of(seen.books.filter(id => @collection.is_in_use(id)), stock)
  if picks.stack(stock).is_empty() { fail NotReadAgain.nothing_to_stack }
  if not (may_replace or @plan.picks.is_empty()) { fail NotReadAgain.needs_consent }
  @plan.picks = picks
}

import ./helpers { all_in, books_for, group_of, id_for, session, stock_with, today }
import ./loans { Loan }
import ./sample_books { SampleBook, sample_books }

// These wishes allow boat, bus, rocket, tractor and truck, of which bus is the liveliest.
const vehicles = Wishes { theme: :vehicles, room: :hall }

fn next_after(stack: [SampleBook], group: Group, wishes: Wishes, stock: Stock) -> SampleBook? {
  next_book(sample_books, books_for(stack), group, wishes, stock)?.sample
}

test "a child who has heard the whole stack gets something new first" {
  group =
    group_of(3, [session(70, [:bus, :rocket, :tractor, :truck], [1]), session(70, [:truck], [2])])
  expect next_after([:bus], group, vehicles, all_in) == :boat
  expect next_after([:bus, :boat], group, vehicles, all_in) == :truck
  expect next_after([:bus, :boat, :truck], group, vehicles, all_in) == :tractor
}

test "a book that's on loan is passed over" {
  expect next_after([], group_of(3, []), vehicles, all_in) == :bus
  expect next_after([], group_of(3, []), vehicles, stock_with([
    Loan { book: id_for(:bus), from: today, due: today },
  ])) == :tractor
}

test "nothing is suggested when every book is too recent, or would run too long" {
  tired = group_of(1, [session(7, [:boat, :bus, :rocket, :tractor, :truck], [1])])
  expect next_after([], tired, vehicles, all_in) is none
  expect next_after([:lamp, :turtle], group_of(1, []), vehicles, all_in) == :bus
  expect next_after([:van, :turtle], group_of(1, []), vehicles, all_in) is none
}

test "a book that a third have just heard isn't suggested, even if no other is left" {
  others = [SampleBook.boat, :rocket, :truck]
  history = [session(7, [:bus, :tractor], [1, 2, 3])]
  expect next_after(others, group_of(10, history), vehicles, all_in) == :bus
  expect next_after(others, group_of(9, history), vehicles, all_in) is none
}

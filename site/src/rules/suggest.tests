import ./helpers { all_in, group_of, session, stock_with, today }
import ./loans { Loan }

// These wishes allow boat, bus, rocket, tractor and truck, of which bus is the liveliest.
const vehicles = Wishes { theme: :vehicles, room: :hall }

test "a child who has heard the whole stack gets something new first" {
  group =
    group_of(3, [session(70, [:bus, :rocket, :tractor, :truck], [1]), session(70, [:truck], [2])])
  expect next_book([:bus], group, vehicles, all_in) == :boat
  expect next_book([:bus, :boat], group, vehicles, all_in) == :truck
  expect next_book([:bus, :boat, :truck], group, vehicles, all_in) == :tractor
}

test "a book that's on loan is passed over" {
  expect next_book([], group_of(3, []), vehicles, all_in) == :bus
  expect next_book([], group_of(3, []), vehicles, stock_with([
    Loan { book: :bus, from: today, due: today },
  ])) == :tractor
}

test "nothing is suggested when every book is too recent, or would run too long" {
  tired = group_of(1, [session(7, [:boat, :bus, :rocket, :tractor, :truck], [1])])
  expect next_book([], tired, vehicles, all_in) is none
  expect next_book([:lamp, :turtle], group_of(1, []), vehicles, all_in) == :bus
  expect next_book([:van, :turtle], group_of(1, []), vehicles, all_in) is none
}

test "a book that a third have just heard isn't suggested, even if no other is left" {
  others = [Book.boat, :rocket, :truck]
  history = [session(7, [:bus, :tractor], [1, 2, 3])]
  expect next_book(others, group_of(10, history), vehicles, all_in) == :bus
  expect next_book(others, group_of(9, history), vehicles, all_in) is none
}

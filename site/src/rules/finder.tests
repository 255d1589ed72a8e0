import ./helpers { all_in, group_of, id_for, session, stock_with, today }
import ./loans { Loan }
import ./sample_books { SampleBook, sample_books }
import ./wishes { Narrowing }

fn allowed(wishes: Wishes) -> List<SampleBook> {
  books_on(:new_to_most, sample_books, group_of(1, []), wishes, all_in)
    .filter_map(it => it.book.sample)
}

test "a larger room needs larger pictures" {
  expect allowed(Wishes { theme: :vehicles, room: :corner })
    == [:beetle, :bicycle, :boat, :bus, :plane, :rocket, :tractor, :train, :truck, :van]
  expect allowed(Wishes { theme: :vehicles, room: :story_room })
    == [:bicycle, :boat, :bus, :plane, :rocket, :tractor, :train, :truck]
  expect allowed(Wishes { theme: :vehicles, room: :hall })
    == [:boat, :bus, :rocket, :tractor, :truck]
}

test "each filter keeps a book that's right on its limit" {
  vehicles = Wishes { theme: :vehicles, room: :corner }
  expect allowed(Wishes { ..vehicles, length: :middling })
    == [:beetle, :bicycle, :boat, :bus, :rocket, :tractor, :truck]
  expect allowed(Wishes { ..vehicles, joining_in: :lots }) == [:bus, :tractor, :train]
  expect allowed(Wishes { ..vehicles, joining_in: :a_few, least_pictures: :big })
    == [:boat, :bus, :rocket, :tractor, :truck]
  expect allowed(Wishes { theme: :food, length: :short }) == [:apple, :banana, :ice_cream]
}

test "a book that's left out is counted under one reason" {
  expect Wishes { theme: :vehicles, joining_in: :lots }.narrowing(sample_books)
    == Narrowing { shown: 3, too_small_for_room: 2, filtered_out: 5 }
}

test "the freshest books come first, and a loaned one comes last" {
  group = group_of(5, [session(7, [:bus], [1]), session(70, [:rocket], [1, 2])])
  loans = [Loan { book: id_for(:boat), from: today, due: today }]
  shelf = books_on(
    :new_to_most,
    sample_books,
    group,
    Wishes { theme: :vehicles, room: :hall },
    stock_with(loans),
  )
  expect shelf.filter_map(it => it.book.sample) == [:tractor, :truck, :rocket, :bus, :boat]
}

import ./helpers { all_in, id_for, ids_for, in_days, stock_with, today }
import ./loans { Loan }

fn picks_of(books: [SampleBook]) -> Picks {
  var picks = Picks()
  for book in ids_for(books) { picks.add(book, all_in) }
  picks
}

test "a book is out from the first day of its loan to the day that it's due" {
  loans = [Loan { book: id_for(:cat), from: in_days(1), due: in_days(3) }]
  picks = picks_of([:cat, :dog])
  expect picks.stack(stock_with(loans)) == ids_for([:cat, :dog])
  expect picks.stack(stock_with(loans, days_ahead: 1)) == ids_for([:dog])
  expect picks.stack(stock_with(loans, days_ahead: 3)) == ids_for([:dog])
  expect picks.set_aside(stock_with(loans, days_ahead: 3)) == ids_for([:cat])
  expect picks.stack(stock_with(loans, days_ahead: 4)) == ids_for([:cat, :dog])
}

test "a loaned book, a repeat and a sixth book are refused" {
  var picks = picks_of([:cat, :dog, :egg, :bus])
  expect picks.add(
    id_for(:sun),
    stock_with([Loan { book: id_for(:sun), from: today, due: today }]),
  ) fails :on_loan
  expect picks.add(id_for(:cat), all_in) fails :already_picked
  picks.add(id_for(:sun), all_in)
  expect picks.add(id_for(:moon), all_in) fails :full
}

test "a replacement takes the place of a book that was set aside" {
  var picks = picks_of([:cat, :dog, :egg, :bus, :sun])
  picks.add(id_for(:moon), stock_with([Loan { book: id_for(:dog), from: today, due: today }]))
  expect picks.stack(all_in) == ids_for([:cat, :egg, :bus, :sun, :moon])
}

test "arranging the stack can't slip a book into it" {
  var picks = picks_of([:cat, :dog, :egg])
  picks.arrange(ids_for([:egg, :moon, :cat]))
  expect picks.stack(all_in) == ids_for([:egg, :cat, :dog])
}

test "saved picks that repeat a book aren't loaded" {
  expect json.try_decode<Picks>(`{"books":[1,2]}`) is not none
  expect json.try_decode<Picks>(`{"books":[1,1]}`) is none
  expect json.try_decode<PicksV1>(`{"books":["cat","dog"]}`) is not none
  expect json.try_decode<PicksV1>(`{"books":["cat","cat"]}`) is none
}

test "a list of books is picked as a plain count of the places says" (
  numbers: List<u8>,
  lent: List<u8>,
) {
  books = numbers.map(number => BookId(Int(number) % 9))
  out = lent.first_items(5).map(number => BookId(Int(number) % 9))
  stock = stock_with(out.map(book => Loan { book, from: today, due: today }))

  // The books that are in get the five places first, and those on loan get what's left.
  different = Set.of(books).keys()
  placed = (different.filter(book => not out.has(book)) + different.filter(book => out.has(book)))
  expect Picks.of(books, stock).stack(all_in)
    == different.filter(book => placed.first_items(5).has(book))
}

test "of too many books, the first five that are in are picked, each once" {
  books = ids_for([:cat, :dog, :cat, :egg, :bus, :sun, :moon, :star])
  stock = stock_with([Loan { book: id_for(:dog), from: today, due: today }])
  expect Picks.of(books, all_in).stack(all_in) == ids_for([:cat, :dog, :egg, :bus, :sun])
  expect Picks.of(books, stock).stack(all_in) == ids_for([:cat, :egg, :bus, :sun, :moon])
}

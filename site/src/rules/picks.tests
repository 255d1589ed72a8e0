import ./helpers { all_in, in_days, stock_with, today }
import ./loans { Loan }

fn picks_of(books: [Book]) -> Picks {
  var picks = Picks()
  for book in books { picks.add(book, all_in) }
  picks
}

test "a book is out from the first day of its loan to the day that it's due" {
  loans = [Loan { book: :cat, from: in_days(1), due: in_days(3) }]
  picks = picks_of([:cat, :dog])
  expect picks.stack(stock_with(loans)) == [:cat, :dog]
  expect picks.stack(stock_with(loans, days_ahead: 1)) == [:dog]
  expect picks.stack(stock_with(loans, days_ahead: 3)) == [:dog]
  expect picks.set_aside(stock_with(loans, days_ahead: 3)) == [:cat]
  expect picks.stack(stock_with(loans, days_ahead: 4)) == [:cat, :dog]
}

test "a loaned book, a repeat and a sixth book are refused" {
  var picks = picks_of([:cat, :dog, :egg, :bus])
  expect picks.add(:sun, stock_with([Loan { book: :sun, from: today, due: today }])) fails :on_loan
  expect picks.add(:cat, all_in) fails :already_picked
  picks.add(:sun, all_in)
  expect picks.add(:moon, all_in) fails :full
}

test "a replacement takes the place of a book that was set aside" {
  var picks = picks_of([:cat, :dog, :egg, :bus, :sun])
  picks.add(:moon, stock_with([Loan { book: :dog, from: today, due: today }]))
  expect picks.stack(all_in) == [:cat, :egg, :bus, :sun, :moon]
}

test "arranging the stack can't slip a book into it" {
  var picks = picks_of([:cat, :dog, :egg])
  picks.arrange([:egg, :moon, :cat])
  expect picks.stack(all_in) == [:egg, :cat, :dog]
}

test "saved picks that repeat a book aren't loaded" {
  expect json.try_decode<Picks>(`{"books":["cat","dog"]}`) is not none
  expect json.try_decode<Picks>(`{"books":["cat","cat"]}`) is none
}

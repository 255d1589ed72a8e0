import ./helpers { id_for, in_days, stock_with }

fn loan(book: SampleBook, from: Int, due: Int) -> Loan {
  Loan { book: id_for(book), from: in_days(from), due: in_days(due) }
}

test "of two loans that overlap, the later due day counts, whichever was made first" {
  expect stock_with([loan(:cat, -5, 2), loan(:cat, 0, 9)]).due_back(id_for(:cat)) == in_days(9)
  expect stock_with([loan(:cat, -5, 9), loan(:cat, 0, 2)]).due_back(id_for(:cat)) == in_days(9)
}

test "another book's loan, or one that hasn't begun, doesn't move the due day" {
  loans = [loan(:cat, 0, 2), loan(:dog, 0, 9), loan(:cat, 5, 90_000)]
  expect stock_with(loans).due_back(id_for(:cat)) == in_days(2)
  expect stock_with(loans, days_ahead: 3).due_back(id_for(:cat)) is none
  expect stock_with([]).due_back(id_for(:cat)) is none
}

test "a book that's due today is expected by next week, but one that was due yesterday isn't" {
  next_week = stock_with([loan(:cat, -14, 0), loan(:dog, -14, -1)], days_ahead: 7)
  expect next_week.due_back(id_for(:cat)) is none
  expect next_week.due_back(id_for(:dog)) == in_days(-1)
}

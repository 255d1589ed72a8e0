import ./helpers { in_days, today }

fn loan(book: Book, from: Int, due: Int) -> Loan {
  Loan { book, from: in_days(from), due: in_days(due) }
}

test "of two loans that overlap, the later due day counts, whichever was made first" {
  expect due_back([loan(:cat, -5, 2), loan(:cat, 0, 9)], :cat, today) == in_days(9)
  expect due_back([loan(:cat, -5, 9), loan(:cat, 0, 2)], :cat, today) == in_days(9)
}

test "another book's loan, or one that hasn't begun, doesn't move the due day" {
  loans = [loan(:cat, 0, 2), loan(:dog, 0, 9), loan(:cat, 5, 90_000)]
  expect due_back(loans, :cat, today) == in_days(2)
  expect due_back(loans, :cat, in_days(3)) is none
  expect due_back([], :cat, today) is none
}

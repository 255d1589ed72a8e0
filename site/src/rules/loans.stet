// When books are out of the library.
import json { Json }
import time { Date }
import ./books { BookId }
import ./sample_books { SampleBook }

// A loan is kept until the book is back.
pub data Loan { book: BookId, from: Date, due: Date } where from <= due

pub Loan is Json {
  version = 2
  fn upgrade(take old: LoanV1) -> Loan {
    Loan { book: old.book.first_id(), from: old.from, due: old.due }
  }
}

// As it was saved when the sample's books were the only ones.
data LoanV1 { book: SampleBook, from: Date, due: Date } where from <= due

pub LoanV1 is Json

// Which books will be in the library on `day`, as far as is known today.
pub data Stock { loans: List<Loan>, day: Date, today: Date }

// A book is still out on the day that it's due, since it may come back after story hour. Once it's
// overdue, there's no day on which it can be counted on.
fn Stock.is_kept_out_by(self, loan: Loan) -> Bool {
  loan.from <= @day and (@day <= loan.due or loan.due < @today)
}

// Returns when the book is or was due, or none if it's in the library on that day.
pub fn Stock.due_back(self, book: BookId) -> Date? {
  claim (result is not none) == @is_out(book)

  // Where loans overlap, it's the last of their due days.
  claim if result is some(due) {
    any loan in @loans { @is_out_on(loan, book) and loan.due == due } and every loan in @loans {
      if @is_out_on(loan, book) { loan.due <= due }
    }
  }

  @loans.filter(loan => loan.book == book and @is_kept_out_by(loan)).map(loan => loan.due).max()
}

pub spec fn Stock.is_out(self, book: BookId) -> Bool {
  any loan in @loans { @is_out_on(loan, book) }
}

spec fn Stock.is_out_on(self, loan: Loan, book: BookId) -> Bool {
  loan.book == book and not (@day < loan.from or @today <= loan.due < @day)
}

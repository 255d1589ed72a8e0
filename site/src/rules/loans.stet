// When books are out of the library.
import json { Json }
import time { Date }
import ./books { Book }

pub data Loan { book: Book, from: Date, due: Date } where from <= due

pub Loan is Json

// A book is still out on the day that it's due, since it may come back after story hour.
pub fn Loan.covers(self, day: Date) -> Bool { @from <= day <= @due }

// Which books are in the library on one day.
pub data Stock { loans: List<Loan>, day: Date }

// Returns when the book is due, or none if it's in the library on that day.
pub fn Stock.due_back(self, book: Book) -> Date? {
  claim (result is not none) == @is_out(book)

  // Where loans overlap, it's the last of their due days.
  claim if result is some(due) {
    any loan in @loans {
      loan.book == book and loan.from <= @day <= due and loan.due == due
    }
      and every loan in @loans {
        if loan.book == book and loan.from <= @day { loan.due <= due }
      }
  }

  @loans.filter(loan => loan.book == book and loan.covers(@day)).map(loan => loan.due).max()
}

pub spec fn Stock.is_out(self, book: Book) -> Bool {
  any loan in @loans {
    loan.book == book and not (@day < loan.from or loan.due < @day)
  }
}

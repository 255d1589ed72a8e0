// Lending books, and taking them back.
part of library

pub fn Library.add_loan(edit self, loan: Loan) {
  claim succeeds == @collection.has(loan.book)
  claim @loans == if succeeds { old @loans + [loan] } else { old @loans }
  claim self == Library { ..old self, loans: @loans }
  claim agree_on_other_books(self, old self, loan.book)

  if not @collection.has(loan.book) { fail StartedOver {} }
  @loans.push(loan)
}

// Loans of one book for the same days can't be told apart, so they end together.
pub fn Library.end_loan(edit self, loan: Loan) {
  claim @loans == (old @loans).filter(other => other != loan)
  claim self == Library { ..old self, loans: @loans }
  claim agree_on_other_books(self, old self, loan.book)

  @loans.retain(other => other != loan)
}

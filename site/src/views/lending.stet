// A book's loans, and the form that adds one.
import time { Date }
import ../rules/books { BookId }
import ../rules/loans { Loan }
import ../state
import ./dates
import ./warnings { warn_if_refused }

const usual_loan_days = 14

pub view Lending(book: BookId) {
  var is_adding = false
  live loans = state.library.loans.filter(loan => loan.book == book)

  <section class="lending" aria-label="Loans" tabindex="-1">
    // Two loans may be alike. But by position alone, the next would inherit an ended one's button.
    for i, loan in @loans key "{i} {loan.from} {loan.due}" {
      <div class="row">
        <p>"On loan from {dates.span(loan.from, loan.due)}."</p>
        <button class="small" on.click={state.end_loan(loan)}>
          if loan.from <= state.today { "It's back" } else { "Cancel the loan" }
        </button>
      </div>
    }
    if @is_adding {
      <LoanForm book={book} on.close={@is_adding = false}/>
    } else {
      <button class="small end" on.click={@is_adding = true}>"Add a loan"</button>
    }
  </section>
}

view LoanForm(book: BookId, on.close) {
  var from: Date? = state.today
  var due = state.today.plus_days(usual_loan_days)
  var problem = ""

  fn save() {
    if @from is some(from) and @due is some(due) and from <= due and state.today <= due {
      warn_if_refused(() => state.add_loan(Loan { book, from, due }))
      on.close()
    } else {
      @problem = "A loan needs both dates, and can't be due before it starts or before today."
    }
  }

  <form on.submit={save()}>
    <label>"Out from" <input type="date" autofocus value={edit @from}/></label>
    <label>"Due back" <input type="date" value={edit @due}/></label>
    <button class="primary">"Save the loan"</button>
    <button type="button" class="ghost" on.click={on.close()}>"Cancel"</button>
    if not @problem.is_empty() { <p class="danger" role="alert">{@problem}</p> }
  </form>
}

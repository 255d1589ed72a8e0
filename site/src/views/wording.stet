// The wording that several views share.
import time { Date }
import ../rules/books { Book }
import ../rules/picks { total_minutes }
import ../state
import ./dates

pub const book_has_gone = "That book has gone, since the library has started over."

pub fn loan_text(due: Date) -> Text {
  status = if due < state.today { "Overdue" } else { "On loan" }
  "{status} · due {dates.brief(due)}"
}

pub fn stack_size_text(stack: [Book]) -> Text {
  "{stack.size.with_noun("book", "books")} · {total_minutes(stack).with_noun("minute", "minutes")}"
}

// For a table's cell that says when something last happened.
pub fn last_time_text(last: Date?) -> Text {
  if last is some(day) { dates.with_year(day) } else { "Not yet" }
}

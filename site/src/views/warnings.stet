// The page offers only what can be done with a book, but another tab may have just changed that.
// This file tells her so.
import widgets/toasts
import ../rules/refusals { NotStacked, StartedOver }
import ./wording { book_has_gone }

table explain(refusal: NotStacked) -> Str {
  :withdrawn      => "That book has been withdrawn."
  :on_loan        => "That book is on loan that day."
  :already_picked => "That book is already in the stack."
  :full           => "The stack is full."
}

pub fn warn_if_refused(change: fn() fails NotStacked | StartedOver) {
  change() catch refusal {
    reason = match refusal {
      NotStacked(why) => explain(why)
      StartedOver(_) => book_has_gone
    }

    toasts.show(reason, kind: :warning)
  }
}

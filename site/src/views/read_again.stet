// What she's asked and told when she chooses to read a past session's books again.
import locale
import widgets/dialog
import widgets/toasts
import ../rules/library { NotStacked }
import ../rules/sessions { Session }
import ../state

// Returns whether the session's books became the stack.
pub fn offer_to_read_again(session: Session) -> Bool {
  day = locale.date(session.day)
  await stack_with_consent(session) catch refusal {
    match refusal {
      :has_picks => {}  // She chose to keep them.
      :session_changed => warn("That session was changed or deleted, so your stack is as it was.")
      :nothing_to_stack => warn("No book from {day} can be stacked, so your stack is as it was.")
    }

    return false
  }

  toasts.show("Stacked {state.stack.size.with_noun("book", "books")} from {day}.", kind: :success)
  true
}

// The saved library says whether there's anything to ask, since this tab may have missed a pick.
fn stack_with_consent(session: Session) {
  state.read_again(session, false) catch :has_picks {
    if not await dialog.confirm(
      "Replace your stack?",
      detail: "The books from {locale.date(session.day)} will replace all that you've picked.",
      accept: "Replace my stack",
    ) {
      fail NotStacked.has_picks
    }

    state.read_again(session, true)
  }
}

fn warn(text: Str) { toasts.show(text, kind: :warning, duration: 15s) }

// The button that puts a book in the stack or takes it out, or else the reason that it can't go in.
import icons { Icon }
import ../rules/finder { Listing }
import ../rules/picks { max_books }
import ../state
import ./warnings { warn_if_refused }
import ./wording { loan_text }

pub view PickButton(listing: Listing) {
  book = listing.book
  is_picked = state.stack.has(book)
  is_full = not is_picked and state.stack.size == max_books
  label = if is_picked {
    "In the stack"
  } else if is_full {
    "Stack is full"
  } else {
    "Add to stack"
  }

  if listing.due is some(due) {
    <p class="loan">{loan_text(due)}</p>
  } else if not book.is_withdrawn {
    <button
      class="small pick"
      class.picked={is_picked}
      aria-label="{label}: {state.title_of(book)}"
      disabled={is_full}
      on.click={
        if is_picked {
          state.remove_from_stack(book.id)
        } else {
          warn_if_refused(() => state.add_to_stack(book.id))
        }
      }
    >
      if not is_full {
        <Icon name={if is_picked { icons.check } else { icons.plus }}/>
      }
      {label}
    </button>
  }
}

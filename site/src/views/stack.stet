// The stack of books to read, drawn as a pile of spines.
import icons { Icon }
import extra/sortable { Sortable }
import widgets/toasts
import ../printer { Printer }
import ../rules/books { Book, BookId }
import ../rules/picks { comfortable_minutes, max_books }
import ../state
import ./cover { color_class }
import ./dates
import ./tally { tally_text }
import ./verdict { Verdict }
import ./wording { stack_size_text }

pub view StackPanel(on.record) {
  <aside id="stack" aria-labelledby="stack-title" tabindex="-1">
    <hgroup>
      <h2 id="stack-title">"Your stack"</h2>
      <p>{dates.in_full(state.group.day)}</p>
    </hgroup>
    <Pile/>
    <SetAside/>
    if not state.stack.is_empty() {
      <p class="total">{stack_size_text(state.stack)}</p>
      <Verdict/>
    }
    <Actions on.record={on.record()}/>
  </aside>
}

view Pile() {
  fn move_book(move: sortable.Move<BookId>) {
    var order = state.stack.map(book => book.id)
    move.apply(edit order, id => id)
    state.arrange_stack(order)
  }

  <div class="pile">
    if state.stack.is_empty() {
      <p class="outline">"Add up to {max_books} books from the shelves."</p>
    } else {
      <Sortable
        items={state.stack}
        id={book => book.id}
        name={book => state.title_of(book)}
        label="Reading order"
        on.move={move_book(value)}
      >
        view row(book) { <Spine book={book}/> }
      </Sortable>
    }
  </div>
}

view Spine(book: Book) {
  <div class="spine {color_class(book)}">
    <div>
      <strong>{state.title_of(book)}</strong>
      <small>"{book.minutes} min · {tally_text(state.group.tally(book.id))}"</small>
    </div>
    <button
      class="plain"
      aria-label="Take out {state.title_of(book)}"
      on.click={state.remove_from_stack(book.id)}
    >
      <Icon name={icons.x}/>
    </button>
  </div>
}

view SetAside() {
  for book in state.set_aside {
    <p class="set-aside" role="status">
      "“{state.title_of(book)}” is on loan that day, so it's out of the stack. "
      <button
        class="link"
        aria-label="Dismiss {state.title_of(book)}"
        on.click={state.remove_from_stack(book.id)}
      >
        "Dismiss"
      </button>
    </p>
  }
}

fn suggest() {
  wanted = if state.stack.is_empty() { 3 } else { 1 }
  if state.add_suggestions(wanted) < wanted {
    toasts.show(
      "No more fresh or rested books on these shelves fit in {comfortable_minutes} minutes."
    )
  }
}

view Actions(on.record) {
  has_picks = not (state.stack.is_empty() and state.set_aside.is_empty())

  <div class="actions">
    <button
      disabled={state.group.children.is_empty() or state.stack.size == max_books}
      on.click={suggest()}
    >
      <Icon name={icons.wand_sparkles}/>
      if state.stack.is_empty() { "Suggest a stack" } else { "Suggest one more" }
    </button>
    <button class="primary" disabled={state.stack.is_empty()} on.click={Printer.print()}>
      <Icon name={icons.printer}/>"Print the stack"
    </button>
    if has_picks and state.group.day == state.today {
      <button class="ghost" on.click={on.record()}>
        <Icon name={icons.book_check}/>"We read these"
      </button>
    }
  </div>
}

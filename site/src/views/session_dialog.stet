// The form that says what was read at a session, and who was there to hear it.
import icons { Icon }
import text_search
import time { Date }
import widgets/combobox
import widgets/dialog
import ../rules/books { Book, BookId, name_key }
import ../rules/families { ChildId }
import ../rules/sessions { Flaw, Session }
import ../state
import ./face { Face }

table explain(flaw: Flaw) -> Str {
  :in_the_future => "That day hasn't come yet."
  :no_books      => "Add at least one book."
  :nobody_came   => "Tick at least one child."
}

// The caller closes the form once the session is taken, or else says why it wasn't in `refusal`.
pub view SessionDialog(
  title: Str,
  initial: Session,
  set_aside: [Book] = [],
  refusal: Str = "",
  on.save: Session,
  on.close,
) {
  var day: Date? = initial.day
  var books = initial.books
  var search = ""
  var came = initial.children
  var problem = ""
  live alert: Text = if @problem.is_empty() { refusal } else { @problem }

  // Another tab may start over while the form is open.
  live books_here = @books.filter(book => state.collection.has(book))

  live sought = name_key(@search)
  live found = state.collection.books.filter(
    book => text_search.contains(name_key(state.title_of(book)), @sought)
  )
  live is_already_there = not @found.is_empty() and @found.all(book => @books.has(book.id))

  task stop_asking_for_a_book {
    run while @problem == explain(:no_books) and not @books_here.is_empty()

    @problem = ""
  }

  fn save() {
    held_on = @day else return
    children = state.library.still_here(@came)
    session = Session { ..initial, day: held_on, books: @books_here, children }
    if not (@search.is_blank() or @is_already_there) {
      @problem = "Pick “{@search}” from the list, or clear it."
    } else if session.flaw(state.today) is some(flaw) {
      @problem = explain(flaw)
    } else {
      @problem = ""
      on.save(session)
    }
  }

  // A stray click outside doesn't close this kind of dialog, so it can't lose the ticks.
  <dialog.AlertDialog class="session" aria-label={title} on.close={on.close()}>
    <h2>{title}</h2>
    <form on.submit={save()}>
      <label>"Held on" <input type="date" required value={edit @day}/></label>
      <BooksField books={edit @books} found={@found} on.search={@search = value}/>
      <Offers
        books={set_aside.filter(book => not @books.has(book.id))}
        on.add={@books.push(value)}
      />
      <Attendance came={edit @came}/>
      if not @alert.is_empty() { <p class="danger" role="alert">{@alert}</p> }
      <footer>
        <button type="button" on.click={on.close()}>"Cancel"</button>
        <button class="primary">"Save the session"</button>
      </footer>
    </form>
  </dialog.AlertDialog>
}

fn option_for(book: Book) -> combobox.Option {
  note = if book.is_withdrawn { " (withdrawn)" } else { "" }
  combobox.Option { value: "{Int(book.id)}", label: "{state.title_of(book)}{note}" }
}

// The list leaves out the books that are on the form, so it can be empty though some were found.
table why_none_offered(found: Size) -> Str {
  0    => "No book has that title."
  1    => "That book is already there."
  else => "Those books are already there."
}

view BooksField(edit books: List<BookId>, found: [Book], on.search: Text) {
  <div class="labeled">
    <label for="books-read">"Books read"</label>
    <combobox.MultiSelect
      id="books-read"
      placeholder="Add a title"
      chosen={state.collection.find_all(@books).map(option_for)}
      options={found.map(option_for)}
      no_options={why_none_offered(found.size)}
      on.search={on.search(value)}
      on.change={@books = value.filter_map(option => option.value.to_int()).map(id => BookId(id))}
    />
  </div>
}

// The page can't know whether a pick was lent before the story hour or after it was read.
view Offers(books: [Book], on.add: BookId) {
  if books.is_empty() { return }

  <fieldset class="offers" tabindex="-1">
    <legend>"Set aside for a loan. Did you read any of these?"</legend>
    <div class="row">
      for book in books {
        <button
          type="button"
          class="small"
          aria-label="Add to books read: {state.title_of(book)}"
          on.click={on.add(book.id)}
        >
          <Icon name={icons.plus}/>{state.title_of(book)}
        </button>
      }
    </div>
  </fieldset>
}

view Attendance(edit came: List<ChildId>) {
  <fieldset>
    <legend>"Who came?"</legend>
    <small class="muted">"Only these children will count as having heard the books."</small>
    <div class="attendance">
      for child in state.library.children() {
        <label>
          <input
            type="checkbox"
            aria-label="{state.name_of(child)} came"
            checked={@came.has(child.id)}
            on.change={
              if checked { @came.push(child.id) } else { @came.retain(id => id != child.id) }
            }
          />
          <Face child={child.id}/>
          <span>{state.name_of(child)}</span>
        </label>
      }
    </div>
  </fieldset>
}

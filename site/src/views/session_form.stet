// The form that says what was read at a session, and who was there to hear it.
import icons { Icon }
import time { Date }
import widgets/dialog
import widgets/toasts
import ../rules/books { Book, BookId }
import ../rules/families { ChildId }
import ../rules/sessions { Flaw, Session }
import ../state
import ./books_field { BooksField, title_search }
import ./face { Face }
import ./warnings { warn_if_refused }

// Why the form wasn't sent.
type Problem = unpicked(title: Text) | flaw(Flaw)

fn explain(problem: Problem) -> Text {
  match problem {
    :unpicked(title) => "Pick “{title}” from the list, or clear it."
    :flaw(:in_the_future) => "That day hasn't come yet."
    :flaw(:no_books) => "Add at least one book."
    :flaw(:nobody_came) => "Tick at least one child."
  }
}

pub view NewSession(on.close) {
  fn save(session: Session) {
    warn_if_refused(() => {
      state.finish_story_hour(session)
      say_whether_recorded()
      on.close()
    })
  }

  <SessionForm
    key="new"
    title="Record this story hour"
    initial={state.planned_session}
    set_aside={state.set_aside}
    on.save={save(value)}
    on.close={on.close()}
  />
}

fn say_whether_recorded() {
  if state.has_unsaved_changes {
    toasts.show("This session isn't saved. See the warning at the top of the page.", kind: :error)
  } else {
    toasts.show("Recorded. The shelves now know who heard what.", kind: :success)
  }
}

pub view SessionCorrection(seen: Session, on.close) {
  var refusal = ""

  fn save(corrected: Session) {
    state.correct_session(seen, corrected) catch _ {
      @refusal = "This session was changed or deleted while the form was open. Cancel to see it."
      return
    }

    on.close()
  }

  <SessionForm
    key={seen.id}
    title="Correct this session"
    initial={seen}
    refusal={@refusal}
    on.save={save(value)}
    on.close={on.close()}
  />
}

// The caller closes the form once the session is taken, or else says why it wasn't in `refusal`.
// That shows whenever the form has no problem of its own.
view SessionForm(
  title: Str,
  initial: Session,
  set_aside: [Book] = [],
  refusal: Str = "",
  on.save: Session,
  on.close,
) {
  var day: Date? = initial.day
  var books = initial.books
  var came = initial.children
  var problem: Problem? = none
  live search = title_search(@books)

  // Another tab may start over while the form is open.
  live books_here = @books.filter(book => state.collection.has(book))

  // Any other problem stays until she next tries to save.
  task stop_asking_for_a_book {
    run while @problem == :flaw(:no_books) and not @books_here.is_empty()

    @problem = none
  }

  fn find_problem(session: Session) -> Problem? {
    if @search.unpicked_title() is some(typed) { return :unpicked(typed) }
    :flaw(try session.flaw(state.today))
  }

  fn save() {
    held_on = @day else return
    children = state.library.still_here(@came)
    session = Session { ..initial, day: held_on, books: @books_here, children }
    @problem = find_problem(session)
    if @problem is none { on.save(session) }
  }

  // A stray click outside doesn't close this kind of dialog, so it can't lose the ticks.
  <dialog.AlertDialog class="session" aria-label={title} on.close={on.close()}>
    <h2>{title}</h2>
    <form on.submit={save()}>
      <label>"Held on" <input type="date" required value={edit @day}/></label>
      <BooksField books={edit @books} search={@search}/>
      <Offers
        books={set_aside.filter(book => not @books.has(book.id))}
        on.add={@books.push(value)}
      />
      <Attendance came={edit @came}/>
      if @problem is some(problem) {
        <p class="danger" role="alert">{explain(problem)}</p>
      } else if not refusal.is_empty() {
        <p class="danger" role="alert">{refusal}</p>
      }
      <footer>
        <button type="button" on.click={on.close()}>"Cancel"</button>
        <button class="primary">"Save the session"</button>
      </footer>
    </form>
  </dialog.AlertDialog>
}

// The page can't know whether a pick was lent before the story hour or after it was read.
view Offers(books: [Book], on.add: BookId) {
  if books.is_empty() { return }

  <fieldset class="offers" tabindex="-1">
    <legend>"Set aside for a loan. Did you read any of these?"</legend>
    <div class="row">
      for book in books {
        <button
          type="button"
          class="small"
          aria-label="Add to books read: {state.title_of(book)}"
          on.click={on.add(book.id)}
        >
          <Icon name={icons.plus}/>{state.title_of(book)}
        </button>
      }
    </div>
  </fieldset>
}

view Attendance(edit came: List<ChildId>) {
  <fieldset>
    <legend>"Who came?"</legend>
    <small class="muted">"Only these children will count as having heard the books."</small>
    <div class="attendance">
      for child in state.library.children() {
        <label>
          <input
            type="checkbox"
            aria-label="{state.name_of(child)} came"
            checked={@came.has(child.id)}
            on.change={
              if checked { @came.push(child.id) } else { @came.retain(id => id != child.id) }
            }
          />
          <Face child={child.id}/>
          <span>{state.name_of(child)}</span>
        </label>
      }
    </div>
  </fieldset>
}

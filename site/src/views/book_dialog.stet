// One book, with who in the group has heard it, and when.
import icons { Icon }
import widgets/dialog
import ../rules/books { Book, BookId }
import ../rules/families { Child }
import ../rules/finder
import ../rules/listeners { Listener }
import ../rules/sessions { days_heard }
import ../state
import ./book_form { BookCorrection }
import ./cover { Cover }
import ./dates
import ./face { Face, Mood }
import ./lending { Lending }
import ./pick_button { PickButton }
import ./tally { tally_text }
import ./warnings { warn_if_refused }
import ./wording { book_has_gone }

table reaction(listener: Listener) -> (Str, Mood) {
  :new    => ("New to it", :amazed)
  :rested => ("Ready for it again", :happy)
  :recent => ("Heard it recently", :sleepy)
}

pub view BookDialog(id: BookId, on.close) {
  var correcting: Book? = none

  if @correcting is some(seen) {
    <BookCorrection key={seen.id} seen={seen} on.close={@correcting = none}/>
  } else if state.collection.find(id) is some(book) {
    <AboutBook book={book} on.correct={@correcting = book} on.close={on.close()}/>
  } else {
    <dialog.Dialog aria-label="A book that has gone" on.close={on.close()}>
      <p>{book_has_gone}</p>
      <footer><button on.click={on.close()}>"Close"</button></footer>
    </dialog.Dialog>
  }
}

view AboutBook(book: Book, on.correct, on.close) {
  live listing = finder.listing(book, state.group, state.stock)

  fn set_withdrawn(is_withdrawn: Bool) {
    warn_if_refused(() => state.set_withdrawn(book.id, is_withdrawn))
  }

  <dialog.Dialog class="book" aria-label={state.title_of(book)} on.close={on.close()}>
    <button class="ghost icon close" aria-label="Close" on.click={on.close()}>
      <Icon name={icons.x}/>
    </button>
    <div class="front">
      <Cover book={book}/>
      <div class="facts" tabindex="-1">
        <h2>{book.title}</h2>
        <p class="muted">
          "{book.author} · {book.shelf_mark()}"
          if not book.themes.is_empty() { " · {book.themes.map(theme => theme.label).join(", ")}" }
        </p>
        <p>
          "{book.minutes} min · {book.pictures.label} · {book.chances.with_noun("chance", "chances")} to join in"
        </p>
        if not book.cue.is_empty() { <p class="cue">{book.cue}</p> }
        <div class="row">
          <PickButton listing={@listing}/><strong>{tally_text(@listing.tally)}</strong>
        </div>
        <div class="row">
          <button class="small" on.click={on.correct()}>
            <Icon name={icons.pencil}/>"Correct"
          </button>
          // These are two buttons, so that a double click doesn't undo itself.
          if book.is_withdrawn {
            <button class="small" on.click={set_withdrawn(false)}>
              <Icon name={icons.archive_restore}/>"Reinstate"
            </button>
            <span class="badge danger">"Withdrawn"</span>
          } else {
            <button class="small" on.click={set_withdrawn(true)}>
              <Icon name={icons.archive}/>"Withdraw"
            </button>
          }
        </div>
      </div>
    </div>
    <div class="audience">
      for listener in Listener.all { <Listeners book={book.id} kind={listener}/> }
    </div>
    <Lending book={book.id}/>
  </dialog.Dialog>
}

view Listeners(book: BookId, kind: Listener) {
  live children = state.group.children.filter(child => state.group.listener(child.id, book) == kind)

  if @children.is_empty() { return }

  (heading, mood) = reaction(kind)

  <section class="listeners is-{kind.name}">
    <h3>"{heading} ({@children.size})"</h3>
    <ul class="bare">
      for child in @children {
        <li>
          <Face child={child.id} mood={mood}/>
          <span>{state.name_of(child)}</span>
          <LastHeard child={child} book={book}/>
        </li>
      }
    </ul>
  </section>
}

view LastHeard(child: Child, book: BookId) {
  days = days_heard(state.library.sessions, child.id, book, state.group.day)
  last = days.max() else return

  <small>{dates.brief(last)}</small>
  if days.size > 1 { <small>"{days.size} times"</small> }
}

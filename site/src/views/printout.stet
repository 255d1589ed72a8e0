// The sheet that the librarian takes to the shelves and then to the rug. It shows only on paper.
import ../rules/books { Book }
import ../state
import ./cover { Cover }
import ./dates
import ./tally { tally_text }
import ./wording { stack_size_text }

pub view Printout() {
  live expected = state.group.children.size.with_noun("child", "children")

  <article class="printout">
    <header>
      <h1>"Story hour, {dates.in_full(state.group.day)}"</h1>
      <p>"{state.wishes.room.label} · {@expected} expected · {stack_size_text(state.stack)}"</p>
    </header>
    if state.stack.is_empty() { <p>"There are no books in the stack yet."</p> }
    <ol class="bare">
      for position, book in state.stack key book.id {
        <PrintedBook number={position + 1} book={book}/>
      }
    </ol>
    <h2>"Who came?"</h2>
    <ul class="bare register">
      for child in state.group.children { <li>{state.name_of(child)}</li> }
    </ul>
    <p class="others">"Anyone else:"</p>
  </article>
}

view PrintedBook(number: Int, book: Book) {
  <li>
    <Cover book={book}/>
    <div>
      <h2>"{number}. {book.title}"</h2>
      <p>"{book.author} · {book.minutes} min · {tally_text(state.group.tally(book.id))}"</p>
      if not book.cue.is_empty() { <p class="cue">{book.cue}</p> }
    </div>
    <strong class="mark">{book.shelf_mark()}</strong>
  </li>
}

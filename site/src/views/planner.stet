// The main screen, on which a story hour is planned.
import ../rules/books { BookId }
import ../state
import ./book_dialog { BookDialog }
import ./choices { Choices }
import ./printout { Printout }
import ./rug { Rug }
import ./session_form { NewSession }
import ./shelves { Shelves }
import ./stack { StackPanel }

pub view Planner() {
  var open_book: BookId? = none
  var is_recording = false

  <div class="planner">
    <div class="across"><Rug/></div>
    <div class="finder">
      <Choices/>
      <Shelves on.open={@open_book = value}/>
      <button class="jump" on.click={Window.scroll_to("stack")}>
        "Your stack ({state.stack.size})"
      </button>
    </div>
    <div class="beside"><StackPanel on.record={@is_recording = true}/></div>
  </div>
  if @open_book is some(book) { <BookDialog id={book} on.close={@open_book = none}/> }
  if @is_recording { <NewSession on.close={@is_recording = false}/> }
  <Printout/>
}

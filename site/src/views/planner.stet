// The main screen, on which a story hour is planned.
import widgets/toasts
import ../rules/books { BookId }
import ../rules/sessions { Session }
import ../state
import ./book_dialog { BookDialog }
import ./choices { Choices }
import ./printout { Printout }
import ./rug { Rug }
import ./session_dialog { SessionDialog }
import ./shelves { Shelves }
import ./stack { StackPanel }
import ./warnings { warn_if_refused }

fn record(session: Session) {
  state.finish_story_hour(session)
  if state.has_unsaved_changes {
    toasts.show("This session isn't saved. See the warning at the top of the page.", kind: :error)
  } else {
    toasts.show("Recorded. The shelves now know who heard what.", kind: :success)
  }
}

pub view Planner() {
  var open_book: BookId? = none
  var is_recording = false

  fn save(session: Session) {
    warn_if_refused(() => {
      record(session)
      @is_recording = false
    })
  }

  <div class="planner">
    <div class="across"><Rug/></div>
    <div class="finder">
      <Choices/>
      <Shelves on.open={@open_book = value}/>
      <button class="jump" on.click={Window.scroll_to("stack")}>
        "Your stack ({state.stack.size})"
      </button>
    </div>
    <div class="beside"><StackPanel on.record={@is_recording = true}/></div>
  </div>
  if @open_book is some(book) { <BookDialog id={book} on.close={@open_book = none}/> }
  if @is_recording {
    <SessionDialog
      key="new"
      title="Record this story hour"
      initial={state.planned_session}
      set_aside={state.set_aside}
      on.save={save(value)}
      on.close={@is_recording = false}
    />
  }
  <Printout/>
}

// The sessions that have been held, which can be read again, corrected or deleted.
import fields
import icons { Icon }
import time { Date }
import extra/data_table
import widgets/toasts
import ../rules/sessions { Session }
import ../state
import ./book_tag { BookTag }
import ./dates
import ./read_again { offer_to_read_again }
import ./session_form { SessionCorrection }

// The titles and the names are spelled out so that the table can search them.
data SessionRow { day: Date, titles: Text, names: Text, headcount: Int, session: Session }

pub SessionRow is fields.Fields

fn row_for(session: Session) -> SessionRow {
  came = state.library.children().filter(child => session.children.has(child.id))
  SessionRow {
    day: session.day,
    titles: state.collection.find_all(session.books).map(book => state.title_of(book)).join(", "),
    names: came.map(child => state.name_of(child)).join(", "),
    headcount: came.size,
    // This is the session as she sees it, without any child who has left.
    session: Session { ..session, children: came.map(child => child.id) },
  }
}

action delete(session: Session) {
  overlap if running

  state.delete_session(session.id)
  if await toasts.show_with_button(
    "The session on {dates.with_year(session.day)} was deleted.",
    "Undo",
  ) {
    state.restore_session(session) catch _ {
      toasts.show("That can't be undone, since the library has started over.", kind: :warning)
    }
  }
}

fn first_step() -> Text {
  if state.collection.books.is_empty() { return "Add your first book under “Books”." }
  if state.library.families.is_empty() { return "Add a family under “Children”." }
  "Build a stack under “Find books”, and then press “We read these”."
}

pub view History(on.stacked) {
  var editing: Session? = none
  live columns = [
    data_table.column("day", "Day"),
    data_table.column("titles", "Books read", sortable: false, cell_class: "wrap"),
    data_table.column("names", "Who came", sortable: false, cell_class: "wrap"),
    data_table.column("headcount", "Headcount", cell_class: "wide-only", searchable: false),
    data_table.column("again", "Repeat", sortable: false, cell_class: "again", has_data: false),
    data_table.actions_column("Changes", width: 104),
  ]
  live rows = state.library.sessions.map(session => row_for(session))
  live table = data_table.table(@rows, row => "{row.session.id}", @columns, default_sort: "-day")

  // This isn't the row's own, since the row may be deleted while the question is open.
  action read_again(session: Session) {
    skip if running

    if await offer_to_read_again(session) { await on.stacked() }
  }

  <div class="ledger">
    <header>
      <hgroup>
        <h2>"Who heard what"</h2>
        <p>"A child has heard a book only if they share a row here."</p>
      </hgroup>
      <data_table.Search table={@table}/>
    </header>
    <data_table.Table
      table={@table}
      label="Sessions"
      empty="No story hours are recorded yet. {first_step()}"
    >
      view cell(row, field) {
        match field {
          "day" => "{dates.with_year(row.day)}"
          "titles" => <Titles session={row.session}/>
          "again" => <ReadAgainButton day={row.day} on.press={read_again(row.session)}/>
          "actions" => <RowButtons session={row.session} on.correct={@editing = row.session}/>
          else => "{@table.cell_text(row, field)}"
        }
      }
    </data_table.Table>
    <data_table.Footer table={@table}/>
  </div>
  if @editing is some(session) {
    <SessionCorrection key={session.id} seen={session} on.close={@editing = none}/>
  }
}

view Titles(session: Session) {
  <div class="titles">
    for book in state.collection.find_all(session.books) {
      <BookTag book={book}/>
    }
  </div>
}

view ReadAgainButton(day: Date, on.press) {
  <button
    class="read-again"
    aria-label="Read these again: {dates.with_year(day)}"
    on.click={on.press()}
  >
    <Icon name={icons.repeat}/>"Read these again"
  </button>
}

view RowButtons(session: Session, on.correct) {
  day = dates.with_year(session.day)

  <div class="buttons">
    <button class="ghost icon" aria-label="Correct {day}" on.click={on.correct()}>
      <Icon name={icons.pencil}/>
    </button>
    <button class="ghost icon" aria-label="Delete {day}" on.click={delete(session)}>
      <Icon name={icons.trash_2}/>
    </button>
  </div>
}

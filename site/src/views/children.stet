// The children who come to story hour, and how much each has heard.
import fields
import icons { Icon }
import time { Date }
import extra/data_table
import widgets/dialog
import ../rules/books { Book }
import ../rules/families { Child, Family }
import ../rules/listening { listening }
import ../state
import ./book_tag { BookTag }
import ./face { Face }
import ./family_dialog { FamilyDialog }
import ./wording { last_time_text }

data ChildRow {
  child: Child,
  family: Text,
  visits: Int,
  books_heard: Int,
  last_came: Date?,
  most_heard: Book?,
  times: Int?,
}

pub ChildRow is fields.Fields

fn row_for(child: Child, family: Family) -> ChildRow {
  record = listening(state.collection.books, state.library.sessions, child.id)
  ChildRow {
    child,
    family: family.name,
    visits: record.visits,
    books_heard: record.books_heard,
    last_came: record.last_came,
    most_heard: record.most_heard?.0,
    times: record.most_heard?.1,
  }
}

action remove(child: Child) {
  skip if running

  detail = "Their attendance goes too, and this can't be undone."
  if await dialog.confirm(
    "Remove {state.name_of(child)}?",
    detail: detail,
    accept: "Remove",
    is_destructive: true,
  ) {
    state.remove_child(child.id)
  }
}

pub view Children() {
  var is_adding = false
  live columns = [
    data_table.column("child.name", "Child"),
    data_table.column("family", "Family"),
    data_table.column("most_heard", "Heard most", cell_class: "wrap", has_data: false),
    data_table.column("last_came", "Last came"),
    data_table.column("visits", "Visits"),
    data_table.column("books_heard", "Books heard"),
    data_table.actions_column("Changes"),
  ]
  live rows =
    state.library.families.flat_map(family => family.children.map(child => row_for(child, family)))
  live table =
    data_table.table(@rows, row => "{Int(row.child.id)}", @columns, default_sort: "family")

  <div class="ledger">
    <header>
      <hgroup>
        <h2>"Our listeners"</h2>
        <p>"Toddlers love a repeat. Here's how many they've had."</p>
      </hgroup>
      <button class="primary" on.click={@is_adding = true}>
        <Icon name={icons.plus}/>"Add a family"
      </button>
    </header>
    <data_table.Table table={@table} label="Listeners" empty="Add a family to begin.">
      view cell(row, field) {
        <Cell row={row} field={field} text={@table.cell_text(row, field)}/>
      }
    </data_table.Table>
    <data_table.Footer table={@table}/>
  </div>
  if @is_adding { <FamilyDialog on.close={@is_adding = false}/> }
}

view Cell(row: ChildRow, field: Str, text: Str) {
  match field {
    "child.name" => <span class="who"><Face child={row.child.id}/>{row.child.name}</span>
    "last_came" => "{last_time_text(row.last_came)}"
    "most_heard" => if row.most_heard is some(book) and row.times is some(times) {
      <span>
        <BookTag book={book}/>" {times} times"
      </span>
    } else {
      <span class="muted">"No repeats yet"</span>
    }
    "actions" => {
      <button
        class="ghost icon"
        aria-label="Remove {state.name_of(row.child)}"
        on.click={remove(row.child)}
      >
        <Icon name={icons.trash_2}/>
      </button>
    }
    else => "{text}"
  }
}

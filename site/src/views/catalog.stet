// Every book that the library owns.
import fields
import icons { Icon }
import time { Date }
import extra/data_table
import ../rules/books { Book, BookId }
import ../rules/loans { Stock }
import ../rules/sessions { last_read }
import ../state
import ./book_dialog { BookDialog }
import ./book_form { NewBook }
import ./book_tag { BookTag }
import ./dates
import ./wording { last_time_text, loan_text }

data BookRow { book: Book, mark: Text, last_read: Date?, due: Date? }

pub BookRow is fields.Fields

fn row_for(book: Book, stock: Stock) -> BookRow {
  BookRow {
    book,
    mark: book.shelf_mark(),
    last_read: last_read(state.library.sessions, book.id),
    due: stock.due_back(book.id),
  }
}

pub view Catalog() {
  var open_book: BookId? = none
  var is_adding = false
  live columns = [
    data_table.column("book.title", "Title", cell_class: "wrap"),
    data_table.column("book.author", "Author", cell_class: "wrap"),
    data_table.column("mark", "Shelf mark", cell_class: "wrap", searchable: false),
    data_table.column("last_read", "Last read", searchable: false),
    data_table.column("status", "Today", searchable: false, has_data: false),
  ]

  // This screen is about today, whichever day is being planned.
  live stock = Stock { ..state.stock, day: state.today }
  live rows = state.collection.books.map(book => row_for(book, @stock))
  live table =
    data_table.table(@rows, row => "{Int(row.book.id)}", @columns, default_sort: "book.title")

  <div class="ledger">
    <header>
      <hgroup>
        <h2>"Our books ({@rows.size.with_commas()})"</h2>
        <p>"Open a book to lend it, take it back, correct it or withdraw it."</p>
      </hgroup>
      <data_table.Search table={@table} label="Title or author"/>
      <button class="primary" on.click={@is_adding = true}>
        <Icon name={icons.plus}/>"Add a book"
      </button>
    </header>
    <data_table.Table table={@table} label="Our books" empty="Add a book to begin.">
      view cell(row, field) {
        match field {
          "book.title" => <Title book={row.book} on.open={@open_book = row.book.id}/>
          "last_read" => "{last_time_text(row.last_read)}"
          "status" => <Status row={row}/>
          else => "{@table.cell_text(row, field)}"
        }
      }
    </data_table.Table>
    <data_table.Footer table={@table}/>
  </div>
  if @open_book is some(id) { <BookDialog id={id} on.close={@open_book = none}/> }
  if @is_adding { <NewBook on.close={@is_adding = false}/> }
}

view Title(book: Book, on.open) {
  <button class="plain" aria-label="About {state.title_of(book)}" on.click={on.open()}>
    <BookTag book={book} is_beside_author={true}/>
  </button>
}

view Status(row: BookRow) {
  if row.book.is_withdrawn { <span class="badge danger">"Withdrawn"</span>" " }
  if row.due is some(due) {
    <span class="badge warning" class.with-year={dates.needs_year(due)}>{loan_text(due)}</span>
  } else if not row.book.is_withdrawn {
    <span class="muted">"In"</span>
  }
}

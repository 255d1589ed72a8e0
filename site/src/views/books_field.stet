// The session form's field for the books that were read, and the search for what's typed in it.
import text_search
import widgets/combobox
import ../rules/books { Book, BookId, name_key }
import ../state

pub helper title_search(chosen: [BookId]) {
  var typed = ""
  live sought = name_key(@typed)

  pub live found = state.collection.books.filter(
    book => text_search.contains(name_key(state.title_of(book)), @sought)
  )

  live is_already_there = not @found.is_empty() and @found.all(book => chosen.has(book.id))

  // Returns what's typed, if it may mean a book that she hasn't picked yet.
  pub fn unpicked_title() -> Text? {
    if @typed.is_blank() or @is_already_there { none } else { @typed }
  }

  pub fn look_for(text: Str) { @typed = text }
}

pub view BooksField(edit books: List<BookId>, search: title_search) {
  <div class="labeled">
    <label for="books-read">"Books read"</label>
    <combobox.MultiSelect
      id="books-read"
      placeholder="Add a title"
      chosen={state.collection.find_all(@books).map(option_for)}
      options={search.found.map(option_for)}
      no_options={why_none_offered(search.found.size)}
      on.search={search.look_for(value)}
      on.change={@books = value.filter_map(option => option.value.to_int()).map(id => BookId(id))}
    />
  </div>
}

fn option_for(book: Book) -> combobox.Option {
  note = if book.is_withdrawn { " (withdrawn)" } else { "" }
  combobox.Option { value: "{Int(book.id)}", label: "{state.title_of(book)}{note}" }
}

// The list leaves out the books that are on the form, so it can be empty though some were found.
table why_none_offered(found: Size) -> Str {
  0    => "No book has that title."
  1    => "That book is already there."
  else => "Those books are already there."
}

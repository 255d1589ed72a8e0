// The form for a book's details.
import widgets/dialog
import widgets/toasts
import ../rules/book_entry { BookEntry, Field, entry_for }
import ../rules/books { Book, PictureSize, Theme }
import ../rules/refusals { AlreadyOwned, NotAsSeen }
import ../state

table explain(bad: Field) -> Str {
  :title   => "The title needs 1 to 100 characters."
  :author  => "The author needs 1 to 100 characters."
  :minutes => "The minutes must be a whole number from 1 to 30."
  :chances => "The chances to join in must be a whole number from 0 to 99."
}

fn already_owned_text(book: Book) -> Text {
  advice = if book.is_withdrawn { " It's withdrawn, and you can reinstate it." } else { "" }
  "You already have “{book.title}” by {book.author}.{advice}"
}

pub view NewBook(on.close) {
  var refusal = ""

  fn save(book: Book) {
    state.add_book(book) catch owned {
      @refusal = already_owned_text(owned.book)
      return
    }

    // The book may be on another page of the list.
    if not state.has_unsaved_changes {
      toasts.show("Added “{book.title}” by {book.author}.", kind: :success)
    }

    on.close()
  }

  <BookForm
    key="new"
    title="A new book"
    initial={BookEntry {}}
    refusal={@refusal}
    on.save={save(value)}
    on.close={on.close()}
  />
}

pub view BookCorrection(seen: Book, on.close) {
  var refusal = ""

  fn save(corrected: Book) {
    state.correct_book(seen, corrected) catch error {
      @refusal = match error {
        AlreadyOwned(owned) => already_owned_text(owned.book)
        NotAsSeen(_) => "This book was changed, or went, while the form was open. Cancel to see it."
      }

      return
    }

    on.close()
  }

  <BookForm
    key={seen.id}
    title="Correct this book"
    initial={entry_for(seen)}
    refusal={@refusal}
    on.save={save(value)}
    on.close={on.close()}
  />
}

// The caller closes the form once the book is taken, or else says why it wasn't in `refusal`.
view BookForm(title: Str, initial: BookEntry, refusal: Str, on.save: Book, on.close) {
  var entry = initial
  var refused_fields: List<Field> = []

  // A field stops being named as soon as it's mended.
  live bad = @entry.bad_fields().filter(field => @refused_fields.has(field))

  // A refusal is about what was sent, and so goes when that's changed.
  var sent: BookEntry? = none

  fn save() {
    @refused_fields = @entry.bad_fields()
    book = @entry.book() else return
    @sent = @entry
    on.save(book)
  }

  // A stray click outside doesn't close this kind of dialog, so it can't lose what's typed.
  <dialog.AlertDialog class="book-form" aria-label={title} on.close={on.close()}>
    <h2>{title}</h2>
    <form autocomplete="off" on.submit={save()}>
      <label>
        "Title" <input autofocus aria-invalid={@bad.has(:title)} value={edit @entry.title}/>
      </label>
      <label>"Author" <input aria-invalid={@bad.has(:author)} value={edit @entry.author}/></label>
      <div class="measures">
        <label>
          "Minutes"
          <input inputmode="numeric" aria-invalid={@bad.has(:minutes)} value={edit @entry.minutes}/>
        </label>
        <label>
          "Picture size"
          <select value={edit @entry.pictures}>
            for size in PictureSize.all { <option value={size.name}>{size.label}</option> }
          </select>
        </label>
        <label>
          "Chances to join in"
          <input inputmode="numeric" aria-invalid={@bad.has(:chances)} value={edit @entry.chances}/>
        </label>
      </div>
      <ThemesField themes={edit @entry.themes}/>
      <label>"Cue (optional)" <input value={edit @entry.cue}/></label>
      <label>
        "Shelf mark (optional)"
        <input placeholder="Made from the author, if left blank" value={edit @entry.own_mark}/>
      </label>
      if not @bad.is_empty() {
        <p class="danger" role="alert">{@bad.map(field => explain(field)).join(" ")}</p>
      } else if @sent is some(sent) and sent.is_same_as(@entry) and not refusal.is_empty() {
        <p class="danger" role="alert">{refusal}</p>
      }
      <footer>
        <button type="button" on.click={on.close()}>"Cancel"</button>
        <button class="primary">"Save the book"</button>
      </footer>
    </form>
  </dialog.AlertDialog>
}

view ThemesField(edit themes: List<Theme>) {
  <fieldset>
    <legend>"Themes (optional)"</legend>
    <div class="themes">
      for theme in Theme.all {
        <label>
          <input
            type="checkbox"
            checked={@themes.has(theme)}
            on.change={
              if checked { @themes.push(theme) } else { @themes.retain(it => it != theme) }
            }
          />
          {theme.label}
        </label>
      }
    </div>
  </fieldset>
}

// A book's title, on a label in its cover's colors.
import ../rules/books { Book }
import ../state
import ./cover { color_class }

// A book that shares its title is given with its author, unless that's beside the tag already.
pub view BookTag(book: Book, is_beside_author: Bool = false) {
  <span class="book-tag {color_class(book)}">
    {if is_beside_author { book.title } else { state.title_of(book) }}
  </span>
}

// What's typed in the form for a book, and whether it makes one.
import unicode
import ./books { Book, BookId, Chances, Minutes, Name, PictureSize, Theme }
import ./ticks { are_same_ticks }

pub data BookEntry {
  title: Text = "",
  author: Text = "",
  themes: List<Theme> = [],
  minutes: Text = "",
  pictures: PictureSize = :medium,
  chances: Text = "",
  cue: Text = "",
  own_mark: Text = "",
}

pub fn entry_for(book: Book) -> BookEntry {
  BookEntry {
    title: book.title,
    author: book.author,
    themes: book.themes,
    minutes: "{book.minutes}",
    pictures: book.pictures,
    chances: "{book.chances}",
    cue: book.cue,
    own_mark: book.own_mark,
  }
}

pub fn BookEntry.is_same_as(self, other: BookEntry) -> Bool {
  self == BookEntry { ..other, themes: @themes } and are_same_ticks(@themes, other.themes)
}

// The fields that can hold a bad value.
pub type Field = title | author | minutes | chances

pub fn BookEntry.bad_fields(self) -> List<Field> {
  Field.all.filter(field => match field {
    :title => read_name(@title) is none
    :author => read_name(@author) is none
    :minutes => read_minutes(@minutes) is none
    :chances => read_chances(@chances) is none
  })
}

// Returns none if a field is bad. The library gives the book its id.
pub fn BookEntry.book(self) -> Book? {
  Book {
    id: BookId(0),
    title: try read_name(@title),
    author: try read_name(@author),
    themes: @themes,
    minutes: try read_minutes(@minutes),
    pictures: @pictures,
    chances: try read_chances(@chances),
    cue: unicode.trim(@cue),
    own_mark: unicode.trim(@own_mark),
  }
}

fn read_name(typed: Str) -> Name? { Name.of(unicode.trim(typed)) }
fn read_minutes(typed: Str) -> Minutes? { Minutes.of(try unicode.trim(typed).to_int()) }
fn read_chances(typed: Str) -> Chances? { Chances.of(try unicode.trim(typed).to_int()) }

// A picture book.
import json { Json }
import unicode
import ./sample_books { SampleBook }
import ./ticks { are_same_ticks }

pub table Theme | label: Str {
  animals       | "Animals"
  bedtime       | "Bedtime"
  weather       | "Weather"
  vehicles      | "Things that go"
  food          | "Food"
  feelings      | "Feelings"
}

pub table PictureSize | label: Str {
  small               | "Small pictures"
  medium              | "Medium pictures"
  big                 | "Big pictures"
}

pub fn PictureSize.is_at_least(self, least: PictureSize) -> Bool {
  claim result == (self == least or self == :big or least == :small)

  Int(self) >= Int(least)
}

// Sessions, loans and picks hold only this, so they follow a book through any correction.
pub type BookId = distinct Int

pub type Name = Text where 1 <= unicode.grapheme_count(it) <= 100
pub type Minutes = Int where 1 <= it <= 30
pub type Chances = Int where 0 <= it <= 99

pub data Book {
  key id: BookId,
  title: Name,
  author: Name,
  themes: List<Theme>,
  minutes: Minutes,
  pictures: PictureSize,
  // How many times in one reading the children are invited to join in.
  chances: Chances,
  // What the reader asks the children to do. It may be empty.
  cue: Text,
  // If this is empty, the shelf mark follows the author.
  own_mark: Text = "",
  is_withdrawn: Bool = false,
  // Which of the sample's books this began as. That gives it its cover.
  sample: SampleBook? = none,
}

pub Theme is Json
pub PictureSize is Json
pub BookId is Json
pub Book is Json

// Picture books are shelved under E, for "easy", by the first letters of the author's surname.
pub fn Book.shelf_mark(self) -> Text {
  if not @own_mark.is_empty() { return @own_mark }
  surname = unicode.words(@author).last() else ""
  letters = unicode.graphemes(surname).list().filter(it => it.chars.list().any(unicode.is_letter))
  "E {unicode.upper(letters[..min(3, letters.size)].join(""))}".trim()
}

// Two titles, or two authors, are the same if they differ only in capitals and extra spaces.
pub fn name_key(name: Str) -> Text { unicode.name_key(unicode.words(name).join(" ")) }

pub fn Book.title_and_author(self) -> (Text, Text) { (name_key(@title), name_key(@author)) }

// Whether nothing differs, unless it's the order in which the themes were ticked.
pub fn Book.is_same_as(self, other: Book) -> Bool {
  claim result
    == (Book { ..self, themes: [] } == Book { ..other, themes: [] }
      and every theme: Theme { @themes.has(theme) == other.themes.has(theme) })

  self == Book { ..other, themes: @themes } and are_same_ticks(@themes, other.themes)
}

// The same book, with the details that the form sets taken from `corrected`.
pub fn Book.corrected_to(self, corrected: Book) -> Book {
  Book { ..corrected, id: @id, is_withdrawn: @is_withdrawn, sample: @sample }
}

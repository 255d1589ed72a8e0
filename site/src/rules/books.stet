// A picture book.
import json { Json }
import unicode
import ./sample_books { SampleBook }

pub table Theme | label: Str {
  animals       | "Animals"
  bedtime       | "Bedtime"
  weather       | "Weather"
  vehicles      | "Things that go"
  food          | "Food"
  feelings      | "Feelings"
}

pub table PictureSize | label: Str {
  small               | "Small pictures"
  medium              | "Medium pictures"
  big                 | "Big pictures"
}

pub fn PictureSize.is_at_least(self, least: PictureSize) -> Bool {
  claim result == (self == least or self == :big or least == :small)

  Int(self) >= Int(least)
}

// Sessions, loans and picks hold only this, so they follow a book through any correction.
pub type BookId = distinct Int

pub type Name = Text where 1 <= unicode.grapheme_count(it) <= 100
pub type Minutes = Int where 1 <= it <= 30
pub type Chances = Int where 0 <= it <= 99

pub data Book {
  key id: BookId,
  title: Name,
  author: Name,
  themes: List<Theme>,
  minutes: Minutes,
  pictures: PictureSize,
  // How many times in one reading the children are invited to join in.
  chances: Chances,
  // What the reader asks the children to do. It may be empty.
  cue: Text,
  // Which of the sample's books this began as. That gives it its cover.
  sample: SampleBook? = none,
}

pub Theme is Json
pub PictureSize is Json
pub BookId is Json
pub Book is Json

// Picture books are shelved under E, for "easy", by the first letters of the author's surname.
pub fn Book.shelf_mark(self) -> Text {
  surname = @author.cut_last(' ').1 else @author
  "E {surname.first_bytes(3).upper_ascii()}"
}

expect SampleBook.cat.book().shelf_mark() == "E OKA"

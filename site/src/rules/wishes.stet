// What the librarian is looking for in a book.
import json { Json }
import ./books { Book, PictureSize, Theme }

// `least_pictures` are the smallest that can be seen from the back of the room.
pub table Room | label: Str    | seats: Size | least_pictures: PictureSize {
  corner       | "Cozy corner" | 8           | :small
  story_room   | "Story room"  | 16          | :medium
  hall         | "Big hall"    | 40          | :big
}

pub table Length | label: Str    | max_minutes: Size? {
  any_length     | "Any length"  | none
  middling       | "Up to 5 min" | 5
  short          | "Up to 3 min" | 3
}

pub table JoiningIn | label: Str   | least_chances: Size {
  any_amount        | "Any number" | 0
  a_few             | "3 or more"  | 3
  lots              | "8 or more"  | 8
}

pub data Wishes {
  theme: Theme? = none,
  room: Room = :story_room,
  length: Length = :any_length,
  least_pictures: PictureSize = :small,
  joining_in: JoiningIn = :any_amount,
}

pub Wishes is Json

pub fn Wishes.allow(self, book: Book) -> Bool {
  // The limits are spelled out as the page words them, so that a slip in a table is caught too.
  spec is_off_theme = @theme is some(theme) and not book.themes.has(theme)
  spec is_too_long =
    (@length == :short and book.minutes > 3) or (@length == :middling and book.minutes > 5)
  spec is_too_quiet =
    (@joining_in == :a_few and book.chances < 3) or (@joining_in == :lots and book.chances < 8)
  spec is_too_small = match book.pictures {
    :small => @room != :corner or @least_pictures != :small
    :medium => @room == :hall or @least_pictures == :big
    :big => false
  }

  claim result == not (is_off_theme or is_too_long or is_too_quiet or is_too_small)

  @is_on_theme(book) and @room.can_see(book) and @passes_filters(book)
}

pub fn Room.can_see(self, book: Book) -> Bool { book.pictures.is_at_least(@least_pictures) }

pub fn Wishes.is_on_theme(self, book: Book) -> Bool {
  theme = @theme else return true
  book.themes.has(theme)
}

fn Wishes.passes_filters(self, book: Book) -> Bool {
  if @length.max_minutes is some(limit) and book.minutes > limit { return false }
  book.pictures.is_at_least(@least_pictures) and book.chances >= @joining_in.least_chances
}

pub fn Wishes.without_filters(self) -> Wishes { Wishes { theme: @theme, room: @room } }

// What became of the theme's books.
pub data Narrowing { shown: Size = 0, too_small_for_room: Size = 0, filtered_out: Size = 0 }

pub fn Wishes.narrowing(self, books: [Book]) -> Narrowing {
  claim result.shown == books.count(book => not book.is_withdrawn and @allow(book))

  on_theme = books.filter(book => not book.is_withdrawn and @is_on_theme(book))
  Narrowing {
    shown: on_theme.count(book => @allow(book)),
    too_small_for_room: on_theme.count(book => not @room.can_see(book)),
    filtered_out: on_theme.count(book => @room.can_see(book) and not @passes_filters(book)),
  }
}

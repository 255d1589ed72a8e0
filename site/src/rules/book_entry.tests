import ./sample_books { sample_books }

const owl = BookEntry { title: "Owl", author: "Ana Núñez", minutes: "3", chances: "15" }

test "a title or an author has 1 to 100 characters, once it's trimmed" {
  for name in ["x", " {"x".repeat(100)}\u{a0}", "ñ".repeat(100), "n\u{303}".repeat(100)] {
    book = BookEntry { ..owl, title: name, author: name }.book()
    expect book?.title == unicode.trim(name) and book?.author == unicode.trim(name)
  }

  for name in ["", " \u{a0}\t", "x".repeat(101)] {
    expect BookEntry { ..owl, title: name }.bad_fields() == [:title]
    expect BookEntry { ..owl, author: name }.bad_fields() == [:author]
  }
}

test "minutes are 1 to 30 and chances are 0 to 99, and both are whole" {
  for number in -1..=100 {
    expect BookEntry { ..owl, minutes: " {number} " }.book()?.minutes
      == if 1 <= number <= 30 { some(number) } else { none }
    expect BookEntry { ..owl, chances: " {number} " }.book()?.chances
      == if 0 <= number <= 99 { some(number) } else { none }
  }

  for typed in ["", "2.5", "1e1", "three", "9".repeat(30)] {
    expect BookEntry { ..owl, minutes: typed, chances: typed }.bad_fields() == [:minutes, :chances]
  }
}

test "an entry is refused just when it has a bad field to name" (typed: Text) {
  entry = each(
    BookEntry { ..owl, title: typed },
    BookEntry { ..owl, author: typed },
    BookEntry { ..owl, minutes: typed },
    BookEntry { ..owl, chances: typed },
    BookEntry { ..owl, cue: typed, own_mark: typed },
  )
  expect (entry.book() is none) == (entry.bad_fields().size > 0)
}

fn mark_for(author: Text, own_mark: Text) -> Text? {
  BookEntry { ..owl, author, own_mark }.book()?.shelf_mark()
}

test mark_for {
  "Tom Okada", ""               => "E OKA"
  "Ana Núñez ", " "             => "E NÚÑ"
  "Ana Nu\u{301}n\u{303}ez", "" => "E NU\u{301}N\u{303}"
  "Aliki", ""                   => "E ALI"
  "Mei\u{a0}Li", ""             => "E LI"
  "Pat O'Brien", ""             => "E OBR"
  "Class 3", ""                 => "E"
  "Tom Okada", " Big books 7 "  => "Big books 7"
}

test "a correction that changes no field leaves the book as it was" {
  for book in sample_books + [Book { ..sample_books[0], own_mark: "Top shelf" }] {
    expect entry_for(book).book().map(it => book.corrected_to(it)) == book
  }
}

// The made-up library of a first visit. Its dates are counted from today, so it never looks stale.
import time { Date }
import ./books { Book, BookId }
import ./collection { Collection }
import ./library { Library }
import ./loans { Loan }
import ./sample_books { SampleBook, sample_books }
import ./wishes { Wishes }

table SampleFamily | surname: Str | children: List<Text> | is_expected: Bool {
  abara            | "Abara"      | ["Zuri"]             | true
  bennett          | "Bennett"    | ["Ollie", "Pip"]     | true
  chen             | "Chen"       | ["Mia"]              | true
  diaz             | "Díaz"       | ["Mateo"]            | true
  eriksen          | "Eriksen"    | ["Freya"]            | true
  farouk           | "Farouk"     | ["Layla"]            | false
  gupta            | "Gupta"      | ["Anya", "Rohan"]    | true
  hughes           | "Hughes"     | ["Theo"]             | true
  ivanov           | "Ivanov"     | ["Nina"]             | false
  jones            | "Jones"      | ["Amari"]            | false
  kim              | "Kim"        | ["Juno"]             | true
  lopez            | "López"      | ["Sofía", "Nico"]    | false
}

const weeks = 12

table books_read(weeks_ago: Int) -> List<SampleBook> {
  12   => [:rabbit, :soup, :moon, :tractor]
  11   => [:panda, :umbrella, :train, :cat]
  10   => [:egg, :carrot, :drum, :star]
  9    => [:rabbit, :bus, :thunder, :apple]
  8    => [:snail, :sun, :rocket, :heart]
  7    => [:panda, :tractor, :banana, :dog]
  6    => [:cake, :moon, :rainbow]
  5    => [:egg, :soup, :bath, :cat]
  4    => [:rabbit, :train, :ghost, :bus]
  3    => [:cat, :squirrel, :star, :snow]
  2    => [:dog, :drum, :truck, :panda]
  1    => [:cat, :dog, :bus, :apple]
  else => []
}

// The register has an x for each week that the child came, from twelve weeks ago to last week.
table register(child: Str) -> Str {
  "Zuri"  => "xx.xxx.xxxxx"
  "Ollie" => "x.xx.x.xx.xx"
  "Pip"   => "x.xx...xx.x."
  "Mia"   => "xxxxxxxxxxxx"
  "Mateo" => ".xxx.xx.xxx."
  "Freya" => "xxxxxx......"
  "Layla" => "........xxxx"
  "Anya"  => "xx.xx..xx.xx"
  "Rohan" => "xx.xx..x..xx"
  "Theo"  => "x.x.xxx.x..x"
  "Nina"  => "xxx.xx.x.x.."
  "Amari" => "..xx.x.xxxx."
  "Sofía" => ".x..x.x..x.x"
  "Nico"  => "......x..x.x"
  else    => "............"
}

pub fn sample_library(today: Date) -> Library {
  var library = Library()
  add_history(edit library, today)
  library
}

// Replaces everything with the sample. That gets new ids, since an Undo that's still on offer, or a
// form in another tab, may hold an old one.
pub fn start_over(edit library: Library, today: Date) {
  claim library.last_id >= old library.last_id
  claim has_only_ids_after(library, old library.last_id)
  claim every book in library.collection.books { Int(book.id) > old library.last_id }

  // It has just the sample's books, as they were and in their order.
  claim library.collection.books.size == sample_books.size
  claim every i in 0..sample_books.size {
    library.collection.books[i] == Book { ..sample_books[i], id: library.collection.books[i].id }
  }

  // No Undo from before can bring a session back.
  claim every id: Int {
    if (old library).remembers(id) { not library.remembers(id) }
  }

  library.start_empty()
  for book in sample_books {
    library.add_book(book) catch _ { panic("no two of the sample's books share a title") }
  }

  add_history(edit library, today)
}

// Adds the sample's loans, families and sessions to a library that has its books.
fn add_history(edit library: Library, today: Date) {
  for loan in sample_loans(library.collection, today) {
    library.add_loan(loan) catch _ { panic("the sample lends only its own books") }
  }

  library.set_wishes(Wishes { theme: :animals })
  for row in SampleFamily.all {
    family = library.add_family(row.surname, row.children)
    library.set_expected(family.child_ids(), row.is_expected)
  }

  for week in 0..weeks {
    weeks_ago = weeks - week
    came = library.children().filter(child => register(child.name)[week] == 'x')
    books = books_read(weeks_ago).map(book => id_of(book, library.collection))
    library.add_session(shift(today, -7 * weeks_ago), books, came.map(it => it.id))
  }
}

// Whether the library has books, and no book or child that's her own.
pub fn is_made_up(library: Library) -> Bool {
  books = library.collection.books
  not books.is_empty()
    and books.all(
      book => book.sample is some(sample)
        and book.title == sample.title
        and book.author == sample.author
    )
    and library.families.all(family => SampleFamily.all.any(row => {
      row.surname == family.name and family.children.all(child => row.children.has(child.name))
    }))
}

spec fn has_only_ids_after(library: Library, used: Int) -> Bool {
  every session in library.sessions { session.id > used } and every family in library.families {
    family.id > used and every child in family.children { Int(child.id) > used }
  }
}

fn id_of(sample: SampleBook, collection: Collection) -> BookId {
  collection.books.first_where(book => book.sample == sample)?.id
    else panic("the sample's books are added first")
}

fn sample_loans(collection: Collection, today: Date) -> List<Loan> {
  [
    Loan { book: id_of(:fish, collection), from: shift(today, -5), due: shift(today, 9) },
    Loan { book: id_of(:moon, collection), from: shift(today, -3), due: shift(today, 11) },
    Loan { book: id_of(:plane, collection), from: shift(today, -14), due: today },
    Loan { book: id_of(:cookie, collection), from: shift(today, -10), due: shift(today, 4) },
    Loan { book: id_of(:rabbit, collection), from: shift(today, 5), due: shift(today, 12) },
  ]
}

fn shift(day: Date, days: Int) -> Date {
  day.plus_days(days) else panic("the device's clock is off the calendar")
}

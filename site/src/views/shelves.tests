// The answers here were worked out by hand from the register in rules/sample.stet.
import json
import test_tabs { css, open_blank_tab, open_tab }
import ../rules/books { Book }
import ../rules/families { Child, ChildId, Family }
import ../rules/helpers as rules { in_days }
import ../rules/sample_books { SampleBook }
import ./helpers { add_books, stacked, storage_key, text_of, titles_on }

with test_tabs

test "the animal books are sorted for the ten expected children" {
  tab = open_tab("/")
  expect tab.texts(css(".is-new_to_most .title")) == [
    "Little Bird, Big Wind",
    "Come Out, Turtle",
    "Who Sat on the Cake?",
    "Mine, Said Squirrel",
    "Do Fish Wear Pajamas?",
  ]
  expect titles_on(tab, :ready) == "Snail Is Nearly There | Tap, Tap, Who's In? | Hop, Hop, Flop"
  expect titles_on(tab, :too_recent) == "Cat Says No | Panda's Big Yawn | Muddy, Muddy Dog"
  expect text_of(tab, ".shelf .count") == "5 books | 3 books | 3 books"
}

test "a card gives the book's facts, and a dot for each child" {
  tab = open_tab("/")
  expect text_of(tab, "#book-cat .tally") == "1 new · 9 returning"
  expect text_of(tab, "#book-cat .fact") == "3 min · Big pictures | 12 chances to join in"
  dots = ["new", "rested", "recent"].map(kind => tab.count(css("#book-cat .dot.is-{kind}")))
  expect dots == [1, 2, 7]
}

test "the same book is new, ready or too recent, depending on who comes" {
  for (family, shelf) in [
    ("Kim", Shelf.new_to_most),
    ("Eriksen", Shelf.ready),
    ("Chen", Shelf.too_recent),
  ] {
    tab = open_tab("/")
    tab.click("No one")
    tab.click(family)
    expect Shelf.all.filter(it => titles_on(tab, it).contains("Cat Says No")) == [shelf]
  }
}

test "with nobody expected, the page asks for a family" {
  tab = open_tab("/")
  tab.click("No one")
  expect tab.count(css(".shelf")) == 0
  expect text_of(tab, ".nothing").starts_with("Tick a family")
}

test "a book that three of nine have just heard is rested, though it's new to the other six" {
  tab = open_tab("/")
  title = SampleBook.squirrel.title
  expect text_of(tab, ".is-new_to_most #book-squirrel .tally") == "7 new · 3 returning"
  tab.click("Kim")
  expect text_of(tab, ".is-too_recent #book-squirrel .tally") == "6 new · 3 returning"
  tab.click("Suggest a stack")
  expect not stacked(tab).contains(title)
  add_books(tab, [:squirrel])
  expect tab.is_visible("“{title}” could use a longer rest.")
  tab.type("Rest a book for", "3 weeks")
  expect text_of(tab, ".is-new_to_most #book-squirrel .tally") == "6 new · 3 returning"
  expect not tab.is_visible("“{title}” could use a longer rest.")
}

test "each shelf says which books are on it" {
  expect open_tab("/").texts(css(".shelf header p")) == [
    "More than half have never heard these, and under a third heard them recently.",
    "Old favorites that half or more know, and under a third heard recently.",
    "A third or more heard these recently, even if they're new to everyone else.",
  ]
}

test "a shelf counts all its books and shows twelve at a time, but any of them may be suggested" {
  tab = open_tab("/")
  for step in ["No one", "Kim", "Any theme"] { tab.click(step) }
  tab.type("Room", "Cozy corner (8)")
  expect text_of(tab, ".shelf .count") == "42 books | 0 books | 0 books"
  tab.click("Suggest a stack")
  expect stacked(tab).starts_with("My Loud, Loud Day") and tab.count(css("#book-drum")) == 0

  // Every book is new to Juno, so they keep the sample's order, with those on loan last.
  lent = [SampleBook.cookie, :fish, :moon, :plane]
  titles = SampleBook.all.sorted_by(book => lent.has(book)).map(book => "{book.title}")
  for (shown, more) in [(12, 12), (24, 12), (36, 6)] {
    expect tab.texts(css(".shelf .title")) == titles[..shown]
    tab.click("Show {more} more: New to most")
  }

  expect tab.texts(css(".shelf .title")) == titles and tab.count(css(".more")) == 0
}

test "a shelf that was asked for more stays that long until she leaves the screen" {
  set_time_limit(2m)
  tab = open_tab("/")
  for step in ["No one", "Kim", "Any theme"] { tab.click(step) }
  books = css(".is-new_to_most li")
  expect tab.count(books) == 12
  for (step, shown) in [("Show 12 more: New to most", 24), ("Animals", 11), ("Any theme", 24)] {
    tab.click(step)
    expect tab.count(books) == shown
  }

  tab.click("Children")
  tab.click("Find books")
  expect tab.count(books) == 12
}

// It has 1,000 books, 60 families of two, and 300 weekly sessions. Everyone came to each, and heard
// the next three books, of which the first three were read last week. The last book is the
// liveliest.
fn large_library() -> Text {
  plain = Book { ..SampleBook.cat.book(), sample: none }
  books =
    List.filled_by(1000, i => Book { ..plain, id: BookId(i), title: "Book {i}", chances: i / 999 })
  families = List.filled_by(60, i => {
    siblings = List.filled_by(2, at => Child { id: ChildId(1000 + 2 * i + at), name: "Bo" })
    Family { id: 2000 + i, name: "Family {i}", children: siblings }
  })

  everyone = families.flat_map(family => family.child_ids())
  sessions = List.filled_by(300, i => {
    (day, heard) = (in_days(-7 * (i + 1)), List.filled_by(3, at => 3 * i + at))
    json.fill(
      `{"stet_version":2,"id":?,"day":?,"books":?,"children":?}`,
      3000 + i,
      day,
      heard,
      everyone,
    )
  })

  """
    \{"collection":\{"books":{json.encode(books)}\},"families":{json.encode(families)},
    "sessions":[{sessions.join(",")}],"plan":\{"expected":{json.encode(everyone)}\},"last_id":4000\}
    """
}

test "a library of a thousand books is shelved and suggested from" {
  set_time_limit(2m)
  tab = open_blank_tab()
  tab.store(:local, storage_key, large_library())
  tab.visit("/")
  tab.click(css(".rug li:first-child input"))
  expect text_of(tab, ".shelf .count") == "100 books | 891 books | 9 books"
  expect tab.count(css(".shelf li")) == 12 + 12 + 9
  expect text_of(tab, "#book-9 .tally") == "0 new · 118 returning"
  tab.click(css(".actions button", text: "Suggest a stack"))
  expect stacked(tab) == "Book 999 | Book 9 | Book 900"
}

test "in that library, even a session of every book can be read again" {
  set_time_limit(2m)
  tab = open_blank_tab()
  every_book = json.encode(List.filled_by(1000, i => i))
  tab.store(:local, storage_key, large_library().replace("[0,1,2]", every_book))
  tab.visit("/")
  tab.click("Past sessions")
  tab.click(css("tbody tr:first-child .read-again"))
  expect stacked(tab) == "Book 0 | Book 1 | Book 2 | Book 3 | Book 4"
  expect text_of(tab, ".toast")
    .starts_with("Stacked 5 books from Feb 22, 2027. 995 books are over the limit of 5 books.")
}

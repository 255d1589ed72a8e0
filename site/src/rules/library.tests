import ./helpers { books_for, id_for, ids_for, in_days, today }
import ./listeners { Tally }
import ./sample { sample_library, start_over }

// ## Planning

test "the sample's group is the children of the ticked families" {
  names = sample_library(today).group(today).children.map(child => child.name)
  expect names.join(" ") == "Zuri Ollie Pip Mia Mateo Freya Anya Rohan Theo Juno"
}

test "the sample has a book for each shelf" {
  group = sample_library(today).group(today)
  expect group.tally(id_for(:cake)) == Tally { new: 7, rested: 3 }
  expect group.tally(id_for(:rabbit)) == Tally { new: 1, rested: 9 }
  expect group.tally(id_for(:cat)) == Tally { new: 1, rested: 2, recent: 7 }
}

test "a child who is ticked twice is one listener, and one untick removes them" {
  var library = Library {}
  children = library.add_family("Ng", ["Bo"]).child_ids()
  library.set_expected(children, true)
  library.set_expected(children, true)
  expect library.group(today).tally(id_for(:cat)) == Tally { new: 1 }
  library.set_expected(children, false)
  expect library.group(today).children.is_empty()
}

// ## The stack

test "a tab that missed a withdrawal can't stack the book" {
  var library = sample_library(today)
  library.set_withdrawn(id_for(:cat), true)
  expect library.add_to_stack(id_for(:cat), today) fails :withdrawn
}

test "suggestions follow her own picks, and are for the day that's planned" {
  var library = sample_library(today)
  library.add_to_stack(id_for(:bird), today)

  // The rabbit would be today's old favorite, but is on loan in five days.
  library.set_day(in_days(5))
  expect library.add_to_stack(id_for(:rabbit), today) fails :on_loan
  expect library.add_suggestions(1, today) == 1
  expect library.stack(today) == books_for([:bird, :egg])
}

test "suggestions stop at a full stack, even with minutes to spare" {
  var library = sample_library(today)
  for book in ids_for([:apple, :egg, :rabbit, :sun]) { library.add_to_stack(book, today) }
  expect library.add_suggestions(3, today) == 1
  expect library.stack(today).size == 5
}

// ## Reading a session again

test "a session that's read again loses a withdrawn book, and sets aside one that's on loan" {
  var library = sample_library(today)
  seen = copy library.sessions[0]
  expect seen.books == ids_for([:rabbit, :soup, :moon, :tractor])
  library.set_withdrawn(id_for(:soup), true)
  library.read_again(seen, false, today)
  expect library.stack(today) == books_for([:rabbit, :tractor])

  // Both the rabbit and the moon are back in thirteen days.
  library.set_day(in_days(13))
  library.set_withdrawn(id_for(:soup), false)
  expect library.stack(today) == books_for([:rabbit, :moon, :tractor])
}

test "reading again keeps her picks unless she agrees, and the session is as she saw it" {
  var library = sample_library(today)
  library.add_to_stack(id_for(:bird), today)
  (before, seen) = (copy library, copy library.sessions[11])
  expect library.read_again(seen, false, today) fails :needs_consent
  expect library.read_again(Session { ..seen, children: [] }, true, today) fails NotAsSeen {}
  expect library == before
  library.read_again(seen, true, today)
  expect library.stack(today) == books_for([:cat, :dog, :bus, :apple])
}

test "a session with no book that can be read that day replaces nothing" {
  var library = sample_library(today)
  library.add_to_stack(id_for(:bird), today)
  library.set_withdrawn(id_for(:cat), true)
  library.add_session(today, ids_for(each([], [:cat], [:moon], [:cat, :moon])), [])
  seen = copy library.sessions[12]
  expect library.read_again(seen, each(true, false), today) fails :nothing_to_stack
  expect library.stack(today) == books_for([:bird])
}

// ## Starting over, and Undo

test "starting over gives the same sample, under ids that were never used" {
  var library = sample_library(today)
  used = Int(library.add_family("Ng", ["Bo"]).children[0].id)
  start_over(edit library, today)
  expect library.children().size == 15 and library.sessions.size == 12 and library.loans.size == 5
  expect library.children().all(child => Int(child.id) > used)
  expect library.sessions.all(session => session.id > used)
  expect library.collection.books.all(book => Int(book.id) > used)
  cat = library.collection.books[10]
  expect cat.title == "Cat Says No"
  expect library.group(today).tally(cat.id) == Tally { new: 1, rested: 2, recent: 7 }
}

test "sessions that are deleted after starting over come back in any order, and only once" {
  var library = sample_library(today)
  start_over(edit library, today)
  deleted = copy library.sessions[10..]
  for session in deleted { library.delete_session(session.id) }
  order = each(copy deleted, deleted.reversed())
  for session in order + order { library.restore_session(session) }
  expect library.sessions[10..] == order
}

test "a session can't come back to a library that was wiped" {
  var library = Library()
  deleted = Session { id: 1, day: today, books: ids_for([:cat]), children: [ChildId(4)] }
  expect library.restore_session(deleted) fails StartedOver {}
  expect library == Library()
}

// Cleared storage brings back the sample's sessions under their first ids, but not her books.
test "a book that went with the storage can't return by a correction or an Undo" {
  var library = sample_library(today)
  seen = copy library.sessions[11]
  with_lost_book = Session { ..seen, books: seen.books + [BookId(40)] }
  expect library.correct_session(seen, with_lost_book) fails StartedOver {}
  library.delete_session(seen.id)
  expect library.restore_session(with_lost_book) fails StartedOver {}
}

// ## Loading what was saved

test "the library reads back as it was saved" {
  library = sample_library(today)
  expect json.try_decode<Library>(json.encode(library)) == library
}

// Child 5 has left. The first release's Undo could put such a child back on a register.
const saved = """
  \{"families":[
    \{"id":1,"name":"Ng","children":[\{"id":2,"name":"Bo"\}]\},
    \{"id":3,"name":"Oz","children":[\{"id":4,"name":"Al"\}]\}],
  "sessions":[
    \{"id":6,"day":"2027-01-01","books":["cat"],"children":[2,5]\},
    \{"id":7,"day":"2027-01-01","books":["dog"],"children":[4]\}],
  "last_id":7\}
  """

expect json.try_decode<Library>(saved) is not none

test "a saved library isn't loaded if an id is repeated, or would be given out again" {
  (good, bad) = each(
    (`"id":3`, `"id":1`),
    (`"id":4`, `"id":2`),
    (`"id":7`, `"id":6`),
    (`"id":3`, `"id":8`),
    (`"id":4`, `"id":8`),
    (`"id":7`, `"id":8`),
    ("[2,5]", "[2,8]"),
  )
  expect json.try_decode<Library>(saved.replace(good, bad)) is none
}

test "a saved library isn't loaded if it names a book that it lacks, or picks a withdrawn one" {
  var library = sample_library(today)
  library.add_to_stack(id_for(:bird), today)
  (good, bad) = each(
    ("\"id\":{Int(id_for(each(:cat, :fish, :bird)))},", `"id":-99,`),
    (`"is_withdrawn":false`, `"is_withdrawn":true`),
  )
  expect json.try_decode<Library>(json.encode(library).replace(good, bad)) is none
}

test "a saved library isn't loaded if two books share an id, or a title and an author" {
  text = json.encode(sample_library(today))
  damaged = each(
    text.replace(`"id":-2,`, `"id":-1,`),
    text.replace(`"id":-4,`, `"id":40,`),
    text.replace("One Leaf Left", "cat  says NO").replace("Yuki Mori", "tom okada"),
  )
  expect json.try_decode<Library>(damaged) is none
}

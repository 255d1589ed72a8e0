import ./helpers { in_days, today }
import ./listeners { Tally }
import ./sample { sample_library }

test "the sample's group is the children of the ticked families" {
  names = sample_library(today).group(today).children.map(child => child.name)
  expect names.join(" ") == "Zuri Ollie Pip Mia Mateo Freya Anya Rohan Theo Juno"
}

test "the sample has a book for each shelf" {
  group = sample_library(today).group(today)
  expect group.tally(:cake) == Tally { new: 7, rested: 3 }
  expect group.tally(:rabbit) == Tally { new: 1, rested: 9 }
  expect group.tally(:cat) == Tally { new: 1, rested: 2, recent: 7 }
}

test "a child who is ticked twice is one listener, and one untick removes them" {
  var library = Library {}
  children = library.add_family("Ng", ["Bo"]).child_ids()
  library.plan.set_expected(children, true)
  library.plan.set_expected(children, true)
  expect library.group(today).tally(:cat) == Tally { new: 1 }
  library.plan.set_expected(children, false)
  expect library.group(today).children.is_empty()
}

test "a plan keeps a day that's still to come, but not one that has gone" {
  expect Plan { chosen_day: in_days(1) }.day(today) == in_days(1)
  expect Plan { chosen_day: in_days(-1) }.day(today) == today
}

test "the library reads back as it was saved" {
  library = sample_library(today)
  expect json.try_decode<Library>(json.encode(library)) == library
}

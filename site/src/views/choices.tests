import test_tabs { css, open_blank_tab, open_tab, wait }
import ../rules/helpers as rules { in_days }
import ../rules/listeners { Shelf }
import ./helpers { numbers_in, text_of, titles_on }

with test_tabs

test "the theme and the room choose the books, and the page says what was left out" {
  tab = open_tab("/")
  expect text_of(tab, ".narrowing") == "11 books · 2 more too small for the room"
  tab.click("Things that go")
  tab.type("Room", "Big hall (40)")
  expect text_of(tab, ".narrowing") == "5 books · 5 more too small for the room"
  expect titles_on(tab, :new_to_most) == "The Sleepy Little Boat"
  expect titles_on(tab, :ready) == "Rocket to Bed | Tractor's Stuck!"
  expect titles_on(tab, :too_recent) == "Room on the Red Bus? | The Pancake Truck"
}

test "a room that's too small for the group says so" {
  tab = open_tab("/")
  tab.type("Room", "Cozy corner (8)")
  expect text_of(tab, ".crowded") == "The cozy corner seats 8, and you're expecting 10."
  tab.click("Gupta")
  expect tab.count(css(".crowded")) == 0
}

test "the filters narrow together, and clearing them keeps the theme and the room" {
  tab = open_tab("/")
  tab.type("Room", "Cozy corner (8)")
  tab.type("Chances to join in", "8 or more")
  expect text_of(tab, ".narrowing") == "6 books · 7 filtered out"
  tab.type("Picture size", "Big only")
  expect text_of(tab, ".nothing") == "No fresh stories fit these choices."
  tab.type("Reading time", "Up to 3 min")
  expect titles_on(tab, :too_recent) == "Cat Says No | Panda's Big Yawn"
  tab.click("Clear filters")
  expect text_of(tab, ".narrowing") == "13 books"
}

test "a shorter rest, or a later day, brings a favorite back" {
  tab = open_tab("/")
  tab.type("Rest a book for", "2 weeks")
  expect titles_on(tab, :too_recent) == "Cat Says No | Muddy, Muddy Dog"
  tab.type("Day", "{in_days(7)}")
  expect text_of(tab, ".nothing") == "None of these books needs a rest."
}

test "a day that's blank or has gone is refused, and the field goes back when it's left" {
  tab = open_tab("/")
  tab.type("Day", "{in_days(3)}")
  for entry in ["", "{in_days(-1)}"] {
    tab.type("Day", entry)
    expect text_of(tab, ".fields [role=alert]").starts_with("Pick today or later.")
    tab.focus("Room")
    expect tab.value("Day") == "{in_days(3)}"
  }
}

test "a page that's left open moves on to the next day" {
  tab = open_tab("/")
  tomorrow = in_days(1)
  wait(24h + 1m)
  expect tab.value("Day") == "{tomorrow}"
}

test "every card's listeners add up to the headcount" {
  tab = open_tab("/")
  tab.click("Any theme")
  tab.type("Room", "Cozy corner (8)")
  for (step, size) in [("Pip", 9), ("López", 11), ("Everyone", 15)] {
    tab.click(step)
    for shelf in Shelf.all {
      more = css(".is-{shelf.name} .more")
      while tab.count(more) > 0 { tab.click(more) }
    }

    totals = tab.texts(css(".shelf .tally")).map(text => numbers_in(text).sum())
    expect totals == List.filled(42, size)
  }
}

test "today is the librarian's own, wherever she is" {
  days = ["Kiritimati", "Honolulu"].map(island => {
    tab = open_blank_tab(browser: island)
    tab.set_time_zone("Pacific/{island}")
    tab.visit("/")
    tab.value("Day")
  })

  expect days[0] > days[1]
}

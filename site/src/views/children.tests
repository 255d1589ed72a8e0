import test_tabs { BrowserTab, css, open_tab }
import ./helpers { add_books, add_family, record, remove_child, text_of }

with test_tabs

fn row_of(tab: BrowserTab, name: Str) -> Text? {
  tab.texts(css("tbody tr")).first_where(row => row.starts_with(name))
}

test "a child's row counts only the sessions that they came to" {
  tab = open_tab("/")
  tab.click("Children")
  expect row_of(tab, "Mia") == "Mia Chen Cat Says No 4 times Feb 22, 2027 12 28"
  expect row_of(tab, "Nico") == "Nico López Cat Says No 2 times Feb 22, 2027 3 10"
  expect row_of(tab, "Juno") == "Juno Kim No repeats yet Not yet 0 0"
}

test "a new family is expected, and inherits nothing from a namesake who left" {
  tab = open_tab("/")
  remove_child(tab, "Mia")
  tab.click("Find books")
  expect not tab.is_visible("Chen")
  tab.click("Add a family")
  tab.type("Family name", " Chen ")
  tab.paste("Children's names", "Mia,")
  tab.type("Children's names", "Bo")
  tab.click("Add to the rug")
  expect tab.is_checked("Chen")
  expect text_of(tab, ".headcount") == "11 children expected"
  expect text_of(tab, "#book-cat .tally") == "3 new · 8 returning"
}

test "a half-filled form adds nobody, and a removal can be declined" {
  tab = open_tab("/")
  tab.click("Children")
  tab.click("Add a family")
  tab.type("Family name", "Ng")
  tab.click("Add to the rug")
  expect tab.is_visible("Give the family's name, and at least one child's.")
  tab.click("Cancel")
  tab.click("Remove Mia")
  tab.click("Cancel")
  expect tab.count(css("tbody tr")) == 15
}

test "a child's removal leaves every other row as it was, even a sibling's" {
  tab = open_tab("/")
  tab.click("Children")
  var rows = tab.texts(css("tbody tr"))
  for name in ["Sofía", "Pip", "Mia", "Nico"] {
    tab.click("Remove {name}")
    tab.click("Remove")
    rows.retain(row => not row.starts_with(name))
    expect tab.texts(css("tbody tr")) == rows
  }

  expect rows.size == 11
  tab.click("Find books")
  expect text_of(tab, ".headcount") == "8 children expected"
  expect tab.is_checked("Bennett") and not tab.is_visible("López")
}

test "two children with one name can be told apart when attendance is ticked" {
  tab = open_tab("/")
  add_family(tab, "Ng", "Mia")
  add_books(tab, [:bird])
  tab.click("We read these")
  expect tab.texts(css(".attendance label", showing: "Mia")) == ["Mia Chen", "Mia Ng"]
  tab.click("Mia Chen came")
  tab.click("Save the session")
  tab.click("No one")
  tab.click("Ng")
  expect text_of(tab, "#book-bird .tally") == "0 new · 1 returning"
}

test "wherever a namesake is named without their family beside them, it's added" {
  set_time_limit(2m)
  tab = open_tab("/")
  name = each("Mia", "mia")
  tab.click("No one")
  tab.click("Abara")
  tab.click("Chen")
  add_family(tab, "Ng", name)
  record(tab, [:bird])
  add_books(tab, [:bird])
  expect text_of(tab, ".verdict li:first-child") == "Nothing new for Zuri, Mia Chen, and {name} Ng."
  tab.set_printing(true)
  expect text_of(tab, ".register li") == "Zuri | Mia Chen | {name} Ng"
  tab.set_printing(false)
  tab.click("About Little Bird, Big Wind")
  expect text_of(tab, ".listeners span") == "Zuri | Mia Chen | {name} Ng"
  tab.click("Close")
  tab.click("Past sessions")
  expect text_of(tab, "tbody tr:first-child > :nth-child(3)") == "Zuri, Mia Chen, {name} Ng"
  tab.click("Children")
  tab.click("Remove {name} Ng")
  expect tab.is_visible("Remove {name} Ng?")
  tab.click("Remove")
  expect tab.is_visible("Remove Mia")
}

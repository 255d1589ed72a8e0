import test_tabs { css, open_tab }

with test_tabs

test "a tick brings the whole family, and a face leaves one sibling at home" {
  tab = open_tab("/")
  tab.click("López")
  expect tab.texts(css(".headcount")) == ["12 children expected"]
  tab.click("Nico")
  expect tab.texts(css(".headcount")) == ["11 children expected"]
  expect tab.is_checked("López")
  tab.click("Sofía")
  expect not tab.is_checked("López")
}

test "the ticks outlast a reload, and another tab follows them" {
  (tab, other) = (open_tab("/"), open_tab("/"))
  tab.click("Everyone")
  expect other.texts(css(".headcount")) == ["15 children expected"]
  other.click("No one")
  tab.click("Chen")
  other.reload()
  expect other.texts(css(".child[aria-pressed=true]")) == ["Mia"]
}

import test_tabs { css, open_tab }

with test_tabs

test "saved text that can't be read gives way to the sample" {
  tab = open_tab("/")
  tab.store(:local, "story-hour", "not a library")
  tab.reload()
  expect tab.texts(css(".headcount")) == ["10 children expected"]
}

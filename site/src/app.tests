import test_tabs { css, open_tab }
import ./views/helpers { numbers_in }

with test_tabs

test "saved text that can't be read gives way to the sample" {
  tab = open_tab("/")
  tab.store(:local, "story-hour", "not a library")
  tab.reload()
  expect tab.texts(css(".headcount")) == ["10 children expected"]
  expect tab.has_text(css(".alert"), "couldn't be read")
}

test "starting over asks first" {
  tab = open_tab("/")
  tab.click("Everyone")
  tab.click("Start over")
  tab.click("Cancel")
  expect tab.texts(css(".headcount")) == ["15 children expected"]
  tab.click("Start over")
  tab.click("Replace them")
  expect tab.texts(css(".headcount")) == ["10 children expected"]
}

test "every screen fits a phone" {
  tab = open_tab("/")
  tab.resize(360, 740)
  tab.click("Suggest a stack")
  for screen in Screen.all {
    tab.click(screen.label)
    expect not tab.overflows_horizontally(css("html"))
  }
}

test "after any clicking about, the counts add up and no loaned book is in the stack" {
  set_time_limit(5m)
  tab = open_tab("/")
  tab.click("Suggest a stack")
  for _ in 0..30 {
    tab.run_random_steps(5)
    tab.reload()
    expected = numbers_in(tab.texts(css(".headcount"))[0]).sum()
    expect tab.texts(css(".shelf .tally")).all(tally => numbers_in(tally).sum() == expected)
    on_loan = tab.texts(css(".on-loan .title"))
    expect not tab.texts(css(".spine strong")).any(title => on_loan.has(title))
  }
}

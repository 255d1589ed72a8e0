import test_tabs { css, open_tab }
import ./helpers { stacked, text_of }

with test_tabs

test "a cover opens to show who has heard the book, when they last did and how often" {
  tab = open_tab("/")
  tab.click("About Panda's Big Yawn")
  expect text_of(tab, "dialog h3")
    == "New to it (1) | Ready for it again (2) | Heard it recently (7)"
  expect text_of(tab, "dialog .is-new :is(span, small)") == "Juno"
  expect text_of(tab, "dialog .is-rested :is(span, small)")
    == "Freya | Jan 11 | 2 times | Theo | Jan 11"
  expect text_of(tab, "dialog .is-recent span") == "Zuri | Ollie | Pip | Mia | Mateo | Anya | Rohan"
}

test "a book can be added from its dialog, which Escape closes" {
  tab = open_tab("/")
  tab.click("About Come Out, Turtle")
  tab.click(css("dialog .pick"))
  tab.press("escape")
  expect tab.count(css("dialog")) == 0
  expect stacked(tab) == "Come Out, Turtle"
}

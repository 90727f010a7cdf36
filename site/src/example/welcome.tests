import test_tabs { css, open_tab, role }
import ../paper/measuring { printed_cues }
import ../steps { add_signs, cards, printed, reminded }

with test_tabs

test "the first visit shows a finished sheet, which says that it's an example" {
  tab = open_tab("/")
  expect printed(tab) == "YOU WANT MORE MILK YOUR MILK WHERE EAT FINISH YOU BOOK PLEASE THANK-YOU"
  expect reminded(tab) == "WANT MILK YOUR FINISH BOOK"
  expect printed_cues(tab) == [
    "Eyebrows raised: YOU WANT MORE MILK",
    "Eyebrows raised: YOUR MILK",
    "Eyebrows lowered: WHERE",
    "Eyebrows raised: EAT FINISH YOU",
  ]
  expect tab.is_enabled("Print 1 page")
  expect tab.has_text(css(".page footer"), "This is an example.")
}

test "nothing of the example is left in the family's own book" {
  tab = open_tab("/")
  tab.click("Start our own book")
  add_signs(tab, 1, "MILK")
  tab.reload()
  expect printed(tab) == "MILK"
  expect tab.count(css(".hand, .meaning, .help p, .welcome")) == 0
  expect not tab.has_text(css(".page footer"), "This is an example.")
}

test "work on the example isn't thrown away without asking, and can be kept" {
  tab = open_tab("/")
  add_signs(tab, 3, "COOKIE")
  tab.click("Start our own book")
  tab.click(role(:button, "Cancel"))
  tab.click("Keep this one as ours")
  expect cards(tab).ends_with("YOU COOKIE") and tab.count(css(".welcome")) == 0
}

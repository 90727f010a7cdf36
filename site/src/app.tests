import test_tabs { css, open_tab, role }

with test_tabs

test "the editor's parts don't overlap when it has to scroll" {
  tab = open_tab("/")
  phrases = tab.bounding_boxes(css(".phrase"))
  expect not phrases.any(phrase => phrase.overlaps(tab.bounding_box("Add a phrase")))
}

test "every screen fits a phone" {
  tab = open_tab("/")
  tab.resize(360, 740)
  tab.click(role(:tab, "Both"))
  expect not tab.overflows_horizontally(css("html"))
  tab.click(role(:tab, "Our signs"))
  expect not tab.overflows_horizontally(css("html"))
  tab.click("Sketch and describe MILK")
  expect not tab.overflows_horizontally(css("dialog"))
}

test "the page stands up to being used at random" {
  set_time_limit(3m)
  open_tab("/").run_random_steps(80)
}

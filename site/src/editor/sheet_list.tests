import test_tabs { BrowserTab, css }
import ../steps { add_signs, cards, open_blank, reminded, strip }

with test_tabs

fn two_lessons() -> BrowserTab {
  tab = open_blank()
  tab.type("Sheet title", "Meals")
  add_signs(tab, 1, "EAT MILK MORE COOKIE JUICE")
  tab.click("New sheet")
  expect tab.is_focused("Sheet title")
  tab.type("Sheet title", "Bath")
  add_signs(tab, 1, "MORE WATER")
  tab
}

test "a new sheet reviews the earlier one, and gives its own reminders" {
  tab = two_lessons()
  expect strip(tab) == "EAT MILK COOKIE JUICE"
  expect reminded(tab) == "MORE WATER EAT MILK COOKIE JUICE"
  tab.type("Review strip", "Up to 3 signs")
  expect strip(tab) == "EAT MILK COOKIE"
  tab.type("Review strip", "None")
  expect strip(tab) == ""
}

test "the first sheet reviews nothing, until it's moved after another" {
  tab = two_lessons()
  tab.click("Meals")
  expect strip(tab) == ""
  tab.focus("Move Meals")
  for key in ["space", "right", "space"] { tab.press(key) }
  expect tab.texts(css(".sheet-name")) == ["Bath", "Meals"]
  expect strip(tab) == "WATER"
}

test "the sheet that's open stays open when the order changes, and after a reload" {
  tab = two_lessons()
  tab.reload()
  tab.focus("Move Bath")
  for key in ["space", "left", "space"] { tab.press(key) }
  tab.reload()
  expect cards(tab) == "MORE WATER"
}

test "each sheet has its own card size" {
  tab = two_lessons()
  tab.type("Cards", "Large")
  tab.click("Meals")
  expect tab.value("Cards") == "medium" and tab.count(css(".line")) == 2
  tab.type("Cards", "Large")
  expect tab.count(css(".line")) == 3
}

test "half-typed labels don't follow to another sheet" {
  tab = two_lessons()
  tab.type("Signs to add to phrase 1", "DUCK")
  tab.click("Meals")
  expect tab.value("Signs to add to phrase 1") == ""
}

test "deleting every sheet leaves a blank one" {
  tab = two_lessons()
  tab.click("Delete this sheet")
  expect tab.value("Sheet title") == "Meals"
  tab.click("Delete this sheet")
  expect tab.texts(css(".sheet-name")) == ["Untitled sheet"] and cards(tab) == ""
}

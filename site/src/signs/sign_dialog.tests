import test_tabs { css, role }
import ../rules/samples { book_of }
import ../steps { add_signs, open_with, printed, reminded }

with test_tabs

test "a sign's note is printed once, and its meaning under every card" {
  tab = open_with(book_of(["MORE MILK"]))
  tab.click("Sketch and describe MORE")
  tab.type("Meaning, to print under the card", "some more")
  tab.type("Reminder of how to sign it", "Tap the fingertips")
  tab.press("escape")
  add_signs(tab, 1, "MORE")
  expect tab.texts(css(".help p")) == ["Tap the fingertips"]
  expect tab.texts(css(".meaning")) == ["some more", "some more"]
}

test "a learned sign loses its reminder, and gets it back if it's forgotten" {
  tab = open_with(book_of(["MORE MILK"]))
  tab.click("MORE is learned")
  expect reminded(tab) == "MILK"
  tab.click("Sketch and describe MORE")
  expect tab.is_checked("We've learned this sign")
  tab.click("We've learned this sign")
  tab.click("Done")
  expect reminded(tab) == "MORE MILK"
}

test "removing a sign's first card hands its reminder to the next" {
  tab = open_with(book_of(["MORE,MILK MORE"]))
  expect reminded(tab) == "MORE MILK"
  tab.click("Remove phrase 1")
  expect reminded(tab) == "MILK MORE"
}

test "a label that can't be used is explained, and the old one stays" {
  tab = open_with(book_of(["MLIK MORE"]))
  tab.click("Sketch and describe MLIK")
  tab.type("Teacher's label", "more")
  tab.click("Done")
  expect tab.texts(role(:alert)) == ["Another sign has that label. For now it's still MLIK."]
  tab.press("escape")
  expect printed(tab) == "MLIK MORE"

  tab.click("Sketch and describe MLIK")
  tab.type("Teacher's label", "MILK")
  tab.press("escape")
  expect printed(tab) == "MILK MORE"
}

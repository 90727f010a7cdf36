import test_tabs { css, open_tab }
import ../rules/samples { book_of }
import ../steps { open_blank, open_with, reminded, show }

with test_tabs

test "signs are listed by name, with how many sheets use each" {
  tab = open_with(book_of(["MORE eat MORE", "MORE BATH"], learned: "eat"))
  show(tab, "Our signs")
  expect tab.texts(css(".library .label")) == ["BATH", "eat", "MORE"]
  expect tab.texts(css(".library small")) == ["On 1 sheet", "On 1 sheet", "On 2 sheets"]
  expect tab.texts(css(".tally")) == ["1 of 3 learned"]

  tab.click("MORE is learned")
  expect tab.texts(css(".tally")) == ["2 of 3 learned"]
  tab.click("Learned")
  expect tab.texts(css(".library .label")) == ["eat", "MORE"]
  tab.type("Find a sign", "mo ")
  expect tab.texts(css(".library .label")) == ["MORE"]
  tab.click("New")
  expect tab.is_visible("None of your signs match.")

  show(tab, "Sheets")
  expect reminded(tab) == "BATH"
}

test "only a sign that's on no sheet can be deleted" {
  tab = open_with(book_of(["A B"], learned: "A B"))
  tab.click("Remove A")
  show(tab, "Our signs")
  expect tab.is_visible("Delete A") and not tab.is_visible("Delete B")
  tab.click("Delete A")
  expect tab.texts(css(".library .label")) == ["B"]
}

test "an empty book says where signs come from" {
  tab = open_blank()
  show(tab, "Our signs")
  expect tab.is_visible("The signs that you put on your sheets will gather here.")
}

test "a sign is found by its meaning, and outlasts the only sheet that it was on" {
  tab = open_tab("/")
  show(tab, "Our signs")
  tab.type("Find a sign", "all done")
  expect tab.texts(css(".library .label")) == ["FINISH"] and not tab.is_visible("Delete FINISH")

  show(tab, "Sheets")
  tab.click("Delete this sheet")
  expect tab.has_text(css(".toasts"), "Deleted “Snack time”. Undo brings it back.")
  expect tab.texts(css(".sheet-name")) == ["Story time"]

  show(tab, "Our signs")
  tab.type("Find a sign", "all done")
  expect tab.texts(css(".library .label")) == ["FINISH"]
  expect tab.texts(css(".library small")) == ["On no sheet. Delete"]
  expect tab.is_enabled("Delete FINISH")
}

import test_tabs { BrowserTab, css, role }
import ../rules/samples { book_of }
import ../steps { open_with, saved_book }

with test_tabs

fn shown_size(tab: BrowserTab) -> List<Text> {
  tab.texts(css("[name=review-strip] option[value=\"{tab.value("Review strip")}\"]"))
}

test "the Review strip menu shows whatever size the open sheet's strip has" {
  (size, words) = each(
    (Size(0), "None"),
    (Size(1), "Up to 1 sign"),
    (Size(5), "Up to 5 signs"),
    (Size(9), "Up to 9 signs"),
    (Size(1 << 56), "Up to 72,057,594,037,927,936 signs"),
  )
  var book = book_of(["A", "B"])
  (book.sheets[0].title, book.sheets[0].strip_size) = ("Earlier", size)
  book.sheets[1].strip_size = 7
  tab = open_with(book)
  expect shown_size(tab) == ["Up to 7 signs"]
  tab.click(role(:button, "Earlier"))
  expect shown_size(tab) == [words] and saved_book(tab) == book

  tab.type("Review strip", "Up to 3 signs")
  expect shown_size(tab) == ["Up to 3 signs"] and saved_book(tab).sheets[0].strip_size == 3
  tab.click("Undo")
  expect shown_size(tab) == [words]
}

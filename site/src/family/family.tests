import test_tabs { css, open_tab }
import ../paper/measuring { printed_cues }
import ../rules/book { read_book }
import ../rules/samples { book_of, labels }
import ../steps { add_cue, add_signs, cards, open_blank, open_with, saved_book }

with test_tabs

test "a removed card comes back with its cue, and a typed title goes in one step" {
  tab = open_with(book_of(["A B"]))
  expect tab.is_disabled("Undo")
  tab.type("Sheet title", "Meals")
  tab.type("Translation of phrase 1", "Hello")
  add_cue(tab, 1, "Head nod")
  tab.click("Remove A")
  tab.press("ctrl+z")
  expect printed_cues(tab) == ["Head nod: A B"]
  tab.click("Undo")
  tab.click("Undo")
  expect (tab.value("Sheet title"), tab.value("Translation of phrase 1")) == ("Meals", "")
  tab.click("Undo")
  expect tab.value("Sheet title") == "" and tab.is_disabled("Undo")
  tab.click("Redo")
  tab.reload()
  expect tab.value("Sheet title") == "Meals"
}

test "undo brings back a deleted sheet, and opens it" {
  tab = open_with(book_of(["A", "B"]))
  tab.click("Delete this sheet")
  expect cards(tab) == "A"
  tab.click("Undo")
  expect cards(tab) == "B"
}

test "opening a sign and closing it again is nothing to undo" {
  tab = open_with(book_of(["A"]))
  tab.click("Sketch and describe A")
  tab.click("Done")
  expect tab.is_disabled("Undo")
}

test "the family is told when a save fails" {
  tab = open_blank()
  expect tab.count(css(".trouble")) == 0
  tab.set_storage_full(true)
  add_signs(tab, 1, "A")
  expect tab.has_text(css(".trouble"), "couldn't save")
  expect cards(tab) == "A"
}

test "the family is told when the saved book can't be read, and its text isn't lost" {
  tab = open_tab("/")
  tab.store(:unsent, "book", "damaged")
  tab.reload()
  expect tab.has_text(css(".trouble"), "couldn't be read")
  tab.click("Start our own book")
  expect tab.stored(:unsent, "book.unread") == "damaged"
}

test "the book that each undo and redo saves can be opened again" {
  tab = open_with(book_of(["A B", "B C"]))
  add_signs(tab, 1, "D")
  tab.click("Remove C")
  tab.click("Delete this sheet")
  steps = [
    ("Undo", "B D"), ("Undo", "B C D"), ("Undo", "B C"), ("Redo", "B C D"), ("Redo", "B D"),
    ("Redo", "A B"),
  ]
  for (button, last_sheet) in steps {
    tab.click(button)
    found = read_book(tab.stored(:unsent, "book") else "") else panic("the saved book won't open")
    expect labels(found, found.sheets[found.sheets.size - 1].signs()) == last_sheet
  }
}

test "undo brings back a note that was typed over on a later visit" {
  tab = open_with(book_of(["A"]))
  for note in ["Tap twice", "x"] {
    tab.click("Sketch and describe A")
    tab.type("Reminder of how to sign it", note)
    tab.click("Done")
  }

  tab.click("Undo")
  expect tab.texts(css(".help p")) == ["Tap twice"]
}

test "Undo goes back exactly 100 steps" {
  set_time_limit(2m)
  tab = open_with(book_of(["YOU WANT MILK"]))
  for _ in 0..101 { tab.click("MILK is learned") }
  for _ in 0..100 {
    expect tab.is_enabled("Undo")
    tab.click("Undo")
  }

  expect tab.is_disabled("Undo") and saved_book(tab) == book_of(["YOU WANT MILK"], learned: "MILK")
}

import test_tabs { BrowserTab, css, open_tab, role }
import ../paper/measuring { printed_cues }
import ../rules/samples { book_of, four_lessons }
import ../steps {
  add_signs, cards, headings, open_sheet, open_with, printed_phrases, review_up_to, saved_book,
  show,
}

with test_tabs

const button = "Reuse a phrase"

fn reuse_called(tab: BrowserTab, words: Str) {
  tab.click(button)
  tab.click(role(:menuitem, words))
}

test "the Reuse menu has every phrase with cards on the other sheets, under its sheet's name" {
  var book = four_lessons()
  _ = book.add_phrase(book.sheets[0].id)
  _ = book.add_sheet()
  book.sheets[0].phrases[1].review = :never_reviewed
  tab = open_with(book)
  open_sheet(tab, "Bath")
  tab.click(button)
  expect tab.texts(css("[role=menu] [role=group]")) == [
    "Meals YOU WANT MILK Do you want milk? EAT FINISH All done.",
    "Bed YOU WANT BOOK Do you want a book?",
    "Park GO PLAY Let's play.",
  ]
  expect tab.count(role(:menuitem)) == 4
}

test "Reuse a phrase is disabled unless another sheet has a card" {
  (sheets, is_disabled) = each(("A", true), (",;A", true), ("A;", false))
  expect open_with(book_of(sheets.split(';').list())).is_disabled(button) == is_disabled
}

test "a reused copy takes the place of a new sheet's empty phrase, in one step" {
  tab = open_with(four_lessons())
  tab.click("New sheet")
  before = saved_book(tab)
  reuse_called(tab, "DUCK WHERE Where's the duck?")
  expect tab.count(css(".phrase")) == 1 and headings(tab) == ["1 Where's the duck?"]
  expect printed_cues(tab) == ["Eyebrows lowered: WHERE"] and saved_book(tab).signs == before.signs
  tab.click("Undo")
  expect saved_book(tab) == before and tab.count(css(".phrase")) == 1 and cards(tab) == ""
  tab.click("Redo")
  tab.reload()
  expect cards(tab) == "DUCK WHERE"
}

test "a reused copy stands for its phrase on later sheets, until it's edited into another" {
  tab = open_with(four_lessons())
  review_up_to(tab, "Park", 3)
  review_up_to(tab, "Bed", 2)
  reuse_called(tab, "YOU WANT MILK Do you want milk?")
  tab.type("Translation of phrase 2", "Milk?")
  expect printed_phrases(tab) == ["YOU WANT BOOK", "YOU WANT MILK", "EAT FINISH", "BATH TIME"]
  expect headings(tab)[1] == "2 Milk?" and printed_cues(tab)[1] == "Eyebrows raised: YOU WANT MILK"
  open_sheet(tab, "Park")
  expect printed_phrases(tab)[1..] == ["DUCK WHERE", "EAT FINISH", "BATH TIME"]

  open_sheet(tab, "Bed")
  tab.type("Review of phrase 2", "First")
  open_sheet(tab, "Park")
  expect printed_phrases(tab)[1..] == ["YOU WANT MILK", "DUCK WHERE", "EAT FINISH"]
  expect headings(tab)[1] == "2 Milk? Review, from Bed"

  open_sheet(tab, "Bed")
  for _ in 0..2 {
    tab.press_in(css(`[aria-label="Phrase 2"] [data-end=first]`), "right")
  }

  expect saved_book(tab).sheets[0] == four_lessons().sheets[0]
  expect printed_phrases(tab)[2..] == ["YOU WANT MILK", "EAT FINISH"]
  expect printed_cues(tab)[1..] == ["Eyebrows raised: MILK", "Eyebrows raised: YOU WANT MILK"]
  expect headings(tab)[2] == "3 Do you want milk? Review, from Meals"
}

test "a reused copy has its Review choice, but no gap that either sheet chose by hand" {
  var book = book_of(["A B", "C"], learned: "A B C")
  book.sheets[0].phrases[0].review = :first
  book.sheets[1].review_phrases = 1
  card = book.sheets[0].phrases[0].cards[1].id
  for edit sheet in book.sheets { sheet.gaps.chosen[card] = true }
  tab = open_with(book)
  show(tab, "Practice")
  expect printed_phrases(tab) == ["gap", "gap gap"]
  reuse_called(tab, "A B")
  expect printed_phrases(tab) == ["gap", "gap B"] and tab.value("Review of phrase 2") == "first"
}

test "an open Reuse menu follows another tab's edits" {
  tab = open_with(book_of(["A", "B"]))
  other = open_tab("/")
  tab.click(button)
  other.click(css(".sortable-row:first-child .sheet-name"))
  add_signs(other, 1, "C")
  tab.click(role(:menuitem, "A C"))
  expect cards(tab) == "B A C" and saved_book(tab).is_sound()
}

test "a Reuse menu of long phrases and many sheets fits a phone's screen" {
  var book = book_of(List.filled(30, "GRANDMOTHER-VISIT ".repeat(9)).map(lesson => lesson[..]))
  book.sheets[0].title = "W".repeat(80)
  book.sheets[0].phrases[0].translation = "W".repeat(200)
  tab = open_with(book)
  tab.resize(360, 740)
  tab.click(button)
  menu = tab.bounding_box(role(:menu))
  expect menu.x >= 0.0
    and menu.x + menu.width <= 360.0
    and menu.y >= 0.0
    and menu.y + menu.height <= 740.0
  expect not tab.overflows_horizontally(role(:menu))
}

test "labels that weren't added go at a reload, and with the empty phrase that a copy replaces" {
  field = "Signs to add to phrase 1"
  var book = book_of(["YOU WANT MILK", ""])
  (book.sheets[0].title, book.sheets[1].title) = ("Meals", "Bath")
  tab = open_with(book)
  tab.type(field, "DUCK")
  expect tab.value(field) == "DUCK"
  tab.reload()
  expect tab.value(field) == ""

  tab.type(field, "DUCK")
  reuse_called(tab, "YOU WANT MILK")
  expect tab.count(css(".phrase")) == 1 and cards(tab) == "YOU WANT MILK" and tab.value(field) == ""
  tab.click("Undo")
  expect cards(tab) == "" and tab.value(field) == ""
}

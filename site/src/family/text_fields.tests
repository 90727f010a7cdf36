// Undoing what was typed, by the Undo button and by the keyboard's undo, which is the browser's
// own.
import json
import test_tabs { BrowserTab, css, open_tab, role }
import ../rules/book { Book }
import ../rules/samples { book_of }
import ../steps { open_sheet, open_with, restore_backup, saved_book }

with test_tabs

const title = "Sheet title"

fn titles(tab: BrowserTab) -> List<Text> { saved_book(tab).sheets.map(sheet => sheet.title) }

test "the keyboard's redo doesn't put one sheet's title into another's" {
  set_time_limit(2m)
  (redo, stays_on_bath) = (each("ctrl+shift+z", "ctrl+y"), each(false, true))
  tab = open_tab("/")
  tab.click("Start our own book")
  expect tab.is_focused(title)
  tab.type(title, "Meals")
  tab.press("ctrl+z")
  expect tab.value(title) == ""
  tab.press(redo)
  expect tab.value(title) == "Meals"
  tab.click("New sheet")
  expect tab.is_focused(title)
  tab.type(title, "Bath")
  if stays_on_bath { tab.press("ctrl+z") } else { open_sheet(tab, "Meals") }
  tab.click(title)
  for key in ["ctrl+z", redo] { tab.press(key) }
  expect titles(tab) == ["Meals", "Bath"]
  tab.reload()
  expect tab.texts(css(".sheet-name")) == ["Meals", "Bath"]
}

table Field   | label: Str                         | is_in_dialog: Bool {
  sheet_title | "Sheet title"                      | false
  translation | "Translation of phrase 1"          | false
  signs       | "Signs to add to phrase 1"         | false
  sign_label  | "Teacher's label"                  | true
  meaning     | "Meaning, to print under the card" | true
  note        | "Reminder of how to sign it"       | true
}

test "each visit to a field is one step to undo, however the field is left" {
  set_time_limit(2m)

  // Labels that aren't added yet are no part of the book.
  (field, leaves_by_key) = (each(Field.all.filter(other => other != :signs)), each(false, true))
  tab = open_with(book_of(["A"]))
  var earlier = List<Book>()
  for text in ["One", "Two"] {
    earlier.push(saved_book(tab))
    if field.is_in_dialog { tab.click(css(".sign-card .open")) }
    tab.type(field.label, text)
    if leaves_by_key {
      tab.press(if field.is_in_dialog { "escape" } else { "tab" })
    } else {
      tab.click(if field.is_in_dialog { "Done" } else { role(:tab, "Both") })
    }
  }

  for book in reverse earlier {
    tab.click("Undo")
    expect saved_book(tab) == book
  }

  expect tab.is_disabled("Undo")
}

// The ways that another sheet, phrase and sign can take the place of those in view.
type Swap = deleted_sheet | backup | undone_backup | other_tabs_backup

fn replace_book(tab: BrowserTab) { restore_backup(tab, json.encode(book_of(["C", "D"]))) }

// The backup's things have the same ids as the book's, as any two books' may.
test "no field's undo or redo brings in what was typed for something else" {
  set_time_limit(5m)
  (field, swap) = (each(Field.all), each(Swap.all))
  tab = open_with(book_of(["A", "B"]))
  if swap == :undone_backup { replace_book(tab) }
  if field.is_in_dialog { tab.click(css(".sign-card .open")) }

  // That leaves the browser something to undo and something to redo.
  for text in ["Q1", "Q2"] { tab.type(field.label, text) }
  for key in ["ctrl+z", "ctrl+shift+z"] { tab.press(key) }
  expect tab.value(field.label) == "Q2"
  tab.press("ctrl+z")
  expect tab.value(field.label) != "Q2"

  if field.is_in_dialog and swap != :other_tabs_backup { tab.click("Done") }
  match swap {
    :deleted_sheet => tab.click("Delete this sheet")
    :backup => replace_book(tab)
    :undone_backup => while tab.is_enabled("Undo") { tab.click("Undo") }
    :other_tabs_backup => replace_book(open_tab("/"))
  }

  if field.is_in_dialog and not tab.is_visible(css("dialog")) { tab.click(css(".sign-card .open")) }
  (text, book) = (tab.value(field.label), saved_book(tab))
  expect not text.contains("Q")
  tab.focus(field.label)
  for key in ["ctrl+y", "ctrl+z", "ctrl+z", "ctrl+z", "ctrl+shift+z", "ctrl+shift+z"] {
    tab.press(key)
    expect tab.value(field.label) == text and saved_book(tab) == book
  }
}

test "another tab's edit leaves a field its focus and its undo" {
  (a, b) = (open_with(book_of(["A"])), open_tab("/"))
  a.type(title, "Meals")
  b.type("Translation of phrase 1", "Hello")
  expect a.is_focused(title)
  a.press("ctrl+z")
  expect titles(a) == [""]
}

// No other field that Undo changes can be in view while it's pressed.
test "after the Undo or Redo button, a field's own undo and redo don't repeat its text" {
  set_time_limit(2m)
  (field, is_redone) = (each(Field.sheet_title, Field.translation), each(false, true))
  tab = open_with(book_of(["A"]))
  tab.type(field.label, "Meals")
  tab.click("Undo")
  if is_redone { tab.click("Redo") }
  before = saved_book(tab)
  tab.focus(field.label)
  for key in ["ctrl+z", "ctrl+shift+z"] { tab.press(key) }
  expect saved_book(tab) == before
}

test "the Undo button leaves labels that aren't added yet, and the keyboard's undo of them" {
  tab = open_with(book_of(["A"]))
  tab.click("A is learned")
  tab.type(Field.signs.label, "DUCK")
  tab.click("Undo")
  expect tab.value(Field.signs.label) == "DUCK"
  tab.press_in(Field.signs.label, "ctrl+z")
  expect tab.value(Field.signs.label) == ""
}

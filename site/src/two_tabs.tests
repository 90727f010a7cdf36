// No tab saves over work from another tab that it hasn't shown.
import json
import test_tabs { BrowserTab, css, open_tab }
import ./family
import ./rules/book { Book }
import ./rules/samples { book_of, labels }
import ./rules/sign { Sign }
import ./steps { add_signs, cards, open_backup, open_with, saved_book }

with test_tabs

fn one_sheet(title: Str, signs: Str) -> Book {
  var book = book_of([signs])
  book.sheets[0].title = title
  book
}

fn add_bath(tab: BrowserTab) {
  tab.click("New sheet")
  tab.type("Sheet title", "Bath")
  add_signs(tab, 1, "DUCK WHERE")
}

fn add_with_no_room(tab: BrowserTab, signs: Str) {
  tab.set_storage_full(true)
  add_signs(tab, 1, signs)
  tab.set_storage_full(false)
  expect tab.has_text(css(".trouble"), "couldn't save")
}

fn saved_sheets(tab: BrowserTab) -> List<Text> {
  book = saved_book(tab)
  book.sheets.map(sheet => "{sheet.title}: {labels(book, sheet.signs())}")
}

fn warning(tab: BrowserTab) -> Text { tab.texts(css(".trouble")).join(" ") }

const meals_and_bath: List<Text> = ["Meals: YOU WANT MILK", "Bath: DUCK WHERE"]

test "undoing a backup that was too large to keep doesn't erase another tab's sheet" {
  set_time_limit(2m)
  var large = one_sheet("Large", "GO")
  large.signs[large.next_id] = Sign {
    id: large.next_id,
    label: "LONG",
    note: "x".repeat(6_000_000),
  }

  large.next_id += 1
  (a, b) = (open_with(one_sheet("Meals", "YOU WANT MILK")), open_tab("/"))
  open_backup(a, json.encode(large).bytes)
  a.click("Replace our book")
  expect warning(a).contains("couldn't save") and not warning(a).contains("Another tab")

  add_bath(b)
  expect cards(a) == "GO"
  a.click("Backup")
  a.click("Download a backup")
  a.press("escape")
  expect family.read_book(a.downloads()[0].text()) == large
  for (button, shown) in [("Undo", "YOU WANT MILK"), ("Redo", "GO")] {
    a.click(button)
    expect saved_sheets(b) == meals_and_bath and cards(a) == shown
    expect warning(a).contains("Another tab has changed the book")
    expect warning(a).contains("Download a backup") and warning(a).contains("reload")
  }

  a.reload()
  for tab in [a, b] {
    expect tab.texts(css(".sheet-name")) == ["Meals", "Bath"] and warning(tab) == ""
  }
}

test "once storage has been full, a tab only saves again if no other has saved since" {
  (a, b) = (open_with(one_sheet("Meals", "YOU WANT MILK")), open_tab("/"))
  add_with_no_room(a, "MORE")
  if each(true, false) {
    add_bath(b)
    add_signs(a, 1, "EAT")
    expect cards(a) == "YOU WANT MILK MORE EAT"
    a.click("Undo")
    expect saved_sheets(b) == meals_and_bath and cards(a) == "YOU WANT MILK MORE"
  } else {
    add_signs(a, 1, "EAT")
    expect saved_sheets(b) == ["Meals: YOU WANT MILK MORE EAT"] and warning(a) == ""
  }
}

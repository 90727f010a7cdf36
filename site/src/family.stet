// The family's book, which is saved in the browser, and the sheet that's open.
import json
import storage
import ./rules/book { Book }
import ./rules/phrase { Phrase }
import ./rules/sheet { Sheet }
import ./rules/sign { Sign }

live saved = storage.slot("book", Book.blank(), from_text: read_book, area: :unsent)
live chosen_sheet = storage.slot("chosen-sheet", 0, area: :tab)

pub live book = @saved.value

// Until a sheet has been chosen, or once it has gone, the latest one is open.
pub live sheet_index: Size =
  @book.sheets.find_where(sheet => sheet.id == @chosen_sheet.value) else (@book.sheets.size - 1)
pub live sheet = @book.sheets[@sheet_index]

pub fn read_book(text: Str) -> Book? {
  found = try json.try_decode<Book>(text)
  if found.is_sound() { found } else { none }
}

pub fn open_sheet(id: Int) { @chosen_sheet.set(id) }

// Every change to the book goes through here.
pub fn change<R: Owned>(make_change: pure fn(edit Book) -> R) -> R {
  // The sheet that's in view has to stay there, even if it stops being the latest.
  if @chosen_sheet.value != @sheet.id { open_sheet(@sheet.id) }
  @saved.change(make_change)
}

pub fn change_sheet(make_change: pure fn(edit Sheet)) {
  id = @sheet.id
  change(it => it.change_sheet(id, make_change))
}

pub fn change_phrase(id: Int, make_change: pure fn(edit Phrase)) {
  change(it => it.change_phrase(id, make_change))
}

pub fn change_sign(id: Int, make_change: pure fn(edit Sign)) {
  change(it => it.change_sign(id, make_change))
}

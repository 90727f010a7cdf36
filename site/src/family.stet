// The family's book, which is saved in the browser, and the sheet that's open.
import json
import storage
import ./rules/book { Book }
import ./rules/phrase { Phrase }
import ./rules/sheet { Sheet }
import ./rules/sign { Sign }

live saved = storage.slot("book", Book.blank(), from_text: read_book, area: :unsent)

pub live book = @saved.value
pub live sheet_index: Size = @book.sheets.size - 1
pub live sheet = @book.sheets[@sheet_index]

pub fn read_book(text: Str) -> Book? {
  found = try json.try_decode<Book>(text)
  if found.is_sound() { found } else { none }
}

// Every change to the book goes through here.
pub fn change<R: Owned>(make_change: pure fn(edit Book) -> R) -> R { @saved.change(make_change) }

pub fn change_sheet(make_change: pure fn(edit Sheet)) {
  id = @sheet.id
  change(it => it.change_sheet(id, make_change))
}

pub fn change_phrase(id: Int, make_change: pure fn(edit Phrase)) {
  change(it => it.change_phrase(id, make_change))
}

pub fn change_sign(id: Int, make_change: pure fn(edit Sign)) {
  change(it => it.change_sign(id, make_change))
}

// The family's book, and the ways to change it. Each change is saved, and can be undone.
import ../rules/book { Book }
import ../rules/phrase { Phrase }
import ../rules/sheet { Sheet }
import ../rules/sign { Sign }
import ./current
import ./history
import ./saving

pub live book = saving.book

// Every change to the book goes through here. One that's typed names its `field`, so that a visit
// to that field is undone in one step.
pub fn change<R: Owned>(
  make_change: pure fn(edit Book) -> R,
  field: Str = "",
  is_new_book: Bool = false,
) -> R {
  current.keep_open()
  saving.catch_up()
  before = history.snapshot()
  answer = saving.save(it => it.apply(make_change), edition: before.edition + Int(is_new_book))
  if @book != before.book { history.record(before, field) }
  answer
}

pub fn change_sheet(make_change: pure fn(edit Sheet), field: Str = "") {
  id = current.sheet.id
  change(it => it.change_sheet(id, make_change), field: field_of(id, field))
}

pub fn change_phrase(id: Int, make_change: pure fn(edit Phrase), field: Str = "") {
  change(it => it.change_phrase(id, make_change), field: field_of(id, field))
}

pub fn change_sign(id: Int, make_change: pure fn(edit Sign), field: Str = "") {
  change(it => it.change_sign(id, make_change), field: field_of(id, field))
}

fn field_of(id: Int, field: Str) -> Text {
  if field.is_empty() { "" } else { "{field} of {id}" }
}

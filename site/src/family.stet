// The family's book, which is saved in the browser, and the sheet that's open.
import json
import storage
import unicode
import extra/undo
import ./example/lessons { example_book }
import ./rules/book { Book }
import ./rules/phrase { Phrase }
import ./rules/sheet { Sheet }
import ./rules/sign { Sign }

// Undo goes back to the sheet where the change was made, so that it can be seen.
data Snapshot { book: Book, edition: Int, sheet: Int }

pub const book_key = "book"
const edition_key = "edition"

live saved = storage.slot(
  book_key,
  example_book(),
  from_text: read_book,
  area: :unsent,
  shows_notice: false,
  on.outside_change: follow_other_tab(),
)

// The slot stops following other tabs once a save has failed.
live other_tabs = storage.watch(book_key, on.outside_change: catch_up())

live chosen_sheet = storage.slot("chosen-sheet", 0, area: :tab)

var history = undo.History<Snapshot>.new(max_steps: 100)
var last_field = ""

// Two books may have the same ids, so this changes whenever one takes the other's place. The
// browser keeps undo steps for each text field, so a field needs a key that has both this and an
// id.
pub var edition = saved_edition()

// Undo and Redo change a field's text under those steps, so one that's in view needs this too.
pub var jumps = 0

// It goes up whenever another tab is found to have changed the book.
pub var outside_changes = 0

// While this tab's save has failed, this is what was saved when it last looked.
var known_text: Text? = none

// If another tab saves meanwhile, this one goes on with a book of its own, which is never saved.
var own_book: Book? = none

pub live book = @own_book else @saved.value
pub live is_overtaken = @own_book is not none
pub live is_unreadable = @saved.is_unreadable
pub live has_read_a_book = @saved.found is not none
pub live has_save_failed = @saved.has_failed
pub live can_undo = @history.can_undo()
pub live can_redo = @history.can_redo()

// Until a sheet has been chosen, or once it has gone, the latest one is open.
pub live sheet_index: Size =
  @book.sheets.find_where(sheet => sheet.id == @chosen_sheet.value) else (@book.sheets.size - 1)

pub live sheet = @book.sheets[@sheet_index]

pub fn read_book(text: Str) -> Book? {
  claim if result is some(book) { book.is_sound() }

  var found = try json.try_decode<Book>(text)

  // A backup that was edited by hand may have spaces around a label.
  for _, edit sign in found.signs { sign.label = Text(unicode.trim(sign.label)) }
  if found.is_sound() { found } else { none }
}

// The latest saved text that couldn't be read. It stays under the book's key until a save succeeds.
pub fn unreadable_text() -> Text? {
  if Storage.get(:unsent, book_key) is some(text) and read_book(text) is none { return text }
  texts_set_aside().last()
}

// Before the slot saves over a text that it can't read, it copies that to the next of these keys.
fn aside_key(earlier: Size) -> Text {
  if earlier == 0 { "{book_key}.unread" } else { "{book_key}.unread.{earlier + 1}" }
}

fn texts_set_aside() -> List<Text> {
  var texts = List<Text>()
  while Storage.get(:unsent, aside_key(texts.size)) is some(text) { texts.push(text) }
  texts
}

// The slot doesn't copy a text that it has already, so one that comes back wouldn't be the last.
fn set_aside_if_repeated() {
  aside = texts_set_aside()
  if aside.size > 1
      and Storage.get(:unsent, book_key) is some(text)
      and aside.has(text)
      and aside.last() != text {
    _ = Storage.set(:unsent, aside_key(aside.size), text)
  }
}

// It's kept beside the book, since a tab couldn't otherwise tell another's edit from a new book.
fn saved_edition() -> Int { Storage.get(:unsent, edition_key)?.to_int() else 0 }

pub fn open_sheet(id: Int) { @chosen_sheet.set(id) }

// Every change to the book goes through here. Changes that are made in one visit to a `field`, such
// as the letters of a title, are undone together.
pub fn change<R: Owned>(
  make_change: pure fn(edit Book) -> R,
  field: Str = "",
  is_new_book: Bool = false,
) -> R {
  // The sheet that's in view has to stay there, even if it stops being the latest.
  if @chosen_sheet.value != @sheet.id { open_sheet(@sheet.id) }
  catch_up()
  before = snapshot()
  if is_new_book { @edition += 1 }
  answer = save(it => it.apply(make_change))
  if @book != before.book {
    if field.is_empty() or field != @last_field { @history.record(before) }
    @last_field = field
  }

  answer
}

fn save<R: Owned>(make_change: pure fn(edit Book) -> R) -> R {
  if edit @own_book is some(own) { return make_change(edit own) }
  set_aside_if_repeated()
  if saved_edition() != @edition { _ = Storage.set(:unsent, edition_key, "{@edition}") }
  answer = @saved.change(make_change)
  if @saved.has_failed { @known_text = Storage.get(:unsent, book_key) }
  answer
}

// Looks for another tab's save. That's done before each of this tab's too, since news can be late.
fn catch_up() {
  if not @saved.has_failed { return @saved.read_again() }
  text = Storage.get(:unsent, book_key)
  if text == @known_text { return }
  @known_text = text
  @outside_changes += 1
  @own_book = @book
}

// `since` is what `outside_changes` was when the family saw what they would lose.
pub fn replace_if_unchanged(other: Book, since: Int) -> Bool {
  catch_up()
  if @outside_changes != since { return false }
  change(it => {
    if not other.is_sound() { panic("a book that isn't sound can't be saved") }
    it = copy other
  }, is_new_book: true)

  open_sheet(other.sheets.last()?.id else 0)
  true
}

pub fn change_sheet(make_change: pure fn(edit Sheet), field: Str = "") {
  id = @sheet.id
  change(it => it.change_sheet(id, make_change), field: field_of(id, field))
}

pub fn change_phrase(id: Int, make_change: pure fn(edit Phrase), field: Str = "") {
  change(it => it.change_phrase(id, make_change), field: field_of(id, field))
}

pub fn change_sign(id: Int, make_change: pure fn(edit Sign), field: Str = "") {
  change(it => it.change_sign(id, make_change), field: field_of(id, field))
}

fn field_of(id: Int, field: Str) -> Text {
  if field.is_empty() { "" } else { "{field} of {id}" }
}

pub fn leave_field() { @last_field = "" }

pub fn step_back() {
  catch_up()
  var now = snapshot()
  if @history.undo(edit now) { go_to(now) }
}

pub fn step_forward() {
  catch_up()
  var now = snapshot()
  if @history.redo(edit now) { go_to(now) }
}

fn snapshot() -> Snapshot {
  Snapshot { book: @book, edition: @edition, sheet: @sheet.id }
}

fn go_to(moment: Snapshot) {
  @edition = moment.edition
  @jumps += 1
  save(it => it = copy moment.book)
  open_sheet(moment.sheet)
  @last_field = ""
}

fn follow_other_tab() {
  @outside_changes += 1
  @edition = saved_edition()

  // Undoing past its change would erase it.
  @history.clear()
  @last_field = ""
}

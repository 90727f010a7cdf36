// Keeps the book in the browser, where tabs share it. No tab saves over another's work that it
// hasn't shown.
import storage
import ../example/lessons { example_book }
import ../rules/book { Book, read_book }
import ./history
import ./unreadable

// What this tab's changes have come to. It's `unsaved` once a save has failed, until one succeeds.
// If another tab saves meanwhile, it's `overtaken`, and goes on with a book that's never saved.
// `last_seen` is the text that was saved when it last looked.
pub type Standing = saved | unsaved(last_seen: Text?) | overtaken(last_seen: Text?, own_book: Book)

pub const book_key = "book"
const edition_key = "edition"

live slot = storage.slot(
  book_key,
  example_book(),
  from_text: read_book,
  area: :unsent,
  shows_notice: false,
  on.outside_change: follow_other_tab(),
)

// The slot stops following other tabs once a save has failed.
live other_tabs = storage.watch(book_key, on.outside_change: catch_up())

pub var standing = Standing.saved

// Two books may have the same ids, so this changes whenever one takes the other's place.
internal var edition = saved_edition()

// It goes up whenever another tab is found to have changed the book.
internal var outside_changes = 0

internal live book = if @standing is :overtaken(_, own_book) { own_book } else { @slot.value }

pub live is_unreadable = @slot.is_unreadable
pub live has_read_a_book = @slot.found is not none

// `edition` is that of the book which the change leaves.
internal fn save<R: Owned>(make_change: pure fn(edit Book) -> R, edition: Int) -> R {
  @edition = edition
  if edit @standing is :overtaken(_, own_book) { return make_change(edit own_book) }
  unreadable.set_aside_if_repeated()
  if saved_edition() != edition { _ = Storage.set(:unsent, edition_key, "{edition}") }
  answer = @slot.change(make_change)
  @standing = if @slot.has_failed { :unsaved(saved_text()) } else { :saved }
  answer
}

// Looks for another tab's save. That's done before each of this tab's too, since news can be late.
internal fn catch_up() {
  match @standing {
    :saved => @slot.read_again()
    :unsaved(last_seen) | :overtaken(last_seen, _) => {
      text = saved_text()
      if text == last_seen { return }
      @outside_changes += 1
      @standing = :overtaken(text, @book)
    }
  }
}

fn follow_other_tab() {
  @outside_changes += 1
  @edition = saved_edition()

  // Undoing past its change would erase it.
  history.forget()
}

internal fn saved_text() -> Text? { Storage.get(:unsent, book_key) }

// It's kept beside the book, since a tab couldn't otherwise tell another's edit from a new book.
fn saved_edition() -> Int { Storage.get(:unsent, edition_key)?.to_int() else 0 }

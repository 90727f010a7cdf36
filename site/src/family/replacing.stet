// Puts another book in the place of the family's, if that's still the one that they agreed to lose.
import runs
import widgets/dialog
import widgets/toasts
import ../rules/book { Book }
import ./current
import ./family
import ./saving

pub data Question { title: Text, detail: Text, accept: Text }

// Returns whether the book was replaced. The question is withdrawn if another tab changes the book.
pub fn replace_book(other: Book, question: Question?) -> Bool {
  say_changed.stop()
  seen = saving.outside_changes
  if question is some(asked) {
    is_declined = await runs.race(
      () => not await dialog.confirm(asked.title, detail: asked.detail, accept: asked.accept),
      () => {
        await until saving.outside_changes != seen
        false
      },
    )
    if is_declined { return false }
  }

  saving.catch_up()
  is_unchanged = saving.outside_changes == seen
  if is_unchanged { put_in_place(other) } else { say_changed() }
  is_unchanged
}

fn put_in_place(other: Book) {
  family.change(it => {
    if not other.is_sound() { panic("a book that isn't sound can't be saved") }
    it = copy other
  }, is_new_book: true)

  current.open_sheet(other.sheets.last()?.id else 0)
}

// It doesn't fade, since the family is in the other tab when it appears.
action say_changed() {
  restart if running

  _ = await toasts.show_with_button(
    "The book was changed in another tab, so it hasn't been replaced.",
    "OK",
    kind: :warning,
    duration: 0s,
  )
}

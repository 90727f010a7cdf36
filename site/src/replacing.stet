// Puts another book in the place of the family's, if that's still the one that they agreed to lose.
import runs
import widgets/dialog
import widgets/toasts
import ./family
import ./rules/book { Book }

pub data Question { title: Text, detail: Text, accept: Text }

// Returns whether the book was replaced. The question is withdrawn if another tab changes the book.
pub fn replace_book(other: Book, question: Question?) -> Bool {
  say_changed.stop()
  seen = family.outside_changes
  if question is some(asked) {
    is_declined = await runs.race(
      () => not await dialog.confirm(asked.title, detail: asked.detail, accept: asked.accept),
      () => {
        await until family.outside_changes != seen
        false
      },
    )
    if is_declined { return false }
  }

  is_replaced = family.replace_if_unchanged(other, since: seen)
  if not is_replaced { say_changed() }
  is_replaced
}

// It doesn't fade, since the family is in the other tab when it appears.
action say_changed() {
  restart if running

  _ = await toasts.show_with_button(
    "The book was changed in another tab, so it hasn't been replaced.",
    "OK",
    kind: :warning,
    duration: 0s,
  )
}

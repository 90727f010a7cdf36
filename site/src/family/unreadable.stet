// Saved texts that couldn't be read as a book. None is thrown away, so a family can get it back.
import ../rules/book { read_book }
import ./saving { book_key, saved_text }

// The latest one stays under the book's key until a save succeeds.
pub fn latest_text() -> Text? {
  if saved_text() is some(text) and read_book(text) is none { return text }
  texts_set_aside().last()
}

// Before the slot saves over a text that it can't read, it copies that to the next of these keys.
fn aside_key(earlier: Size) -> Text {
  if earlier == 0 { "{book_key}.unread" } else { "{book_key}.unread.{earlier + 1}" }
}

fn texts_set_aside() -> List<Text> {
  var texts = List<Text>()
  while Storage.get(:unsent, aside_key(texts.size)) is some(text) { texts.push(text) }
  texts
}

// The slot doesn't copy a text that it has already, so one that comes back wouldn't be the last.
internal fn set_aside_if_repeated() {
  aside = texts_set_aside()
  if aside.size > 1 and saved_text() is some(text) and aside.has(text) and aside.last() != text {
    _ = Storage.set(:unsent, aside_key(aside.size), text)
  }
}

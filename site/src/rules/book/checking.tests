import json
import ../samples { book_of }

test "a damaged book isn't sound" {
  book = book_of(["MILK MORE"])
  expect not Book { ..book, signs: Map() }.is_sound()
  expect not Book { ..book, sheets: [] }.is_sound()
  expect not Book { ..book, sheets: book.sheets + book.sheets }.is_sound()
  expect not Book { ..book, next_id: 2 }.is_sound()
}

test "a book isn't sound unless each label is one word, and no other sign's" {
  var book = book_of(["MILK MORE"])
  book.signs[id_of(book, "MORE")].label =
    each("", " ", "OAT MILK", " MORE", "MORE\u{a0}", "MILK", "milk")
  expect not book.is_sound()
}

// Nothing claims that reading accepts a sound book, or leaves it as it was.
test "a book reads back as it was saved, whatever was typed in it" (typed: Text, prose: Text) {
  var ours = Book.blank()
  phrase = ours.sheets[0].phrases[0].id
  ours.add_cards(phrase, "\u{feff}A A\u{200b} A\u{301} \u{85} {typed}")
  ours.sheets[0].title = prose
  ours.change_phrase(phrase, it => it.translation = copy prose)
  for _, edit sign in ours.signs { (sign.meaning, sign.note) = (prose, prose) }
  expect read_book(json.encode(ours)) == ours
}

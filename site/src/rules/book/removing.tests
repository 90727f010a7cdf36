import ../samples { book_of, labels }

test "a typo is forgotten with its last card, but a sign with a note is kept" {
  var book = book_of(["MLIK MORE"])
  book.change_sign(id_of(book, "MORE"), sign => sign.note = "Tap twice")
  book.remove_phrase(book.sheets[0].phrases[0].id)
  expect labels(book, book.signs.keys()) == "MORE"
}

import ./samples { book_of }

// The tests of the parts in book/ share this.
fn id_of(book: Book, label: Str) -> Int { book.sign_called(label) else panic("no such sign") }

test "a reused phrase only takes the place of a last one that has no cards and no translation" {
  (typed, translation, count) =
    each(("B", "", 2), ("", "Soon", 2), ("", " ", 1), (",", "", 2), (",B", "", 3))
  var book = book_of([typed, "A"])
  book.sheets[0].phrases[0].translation = translation
  book.reuse_phrase(book.sheets[0].id, book.sheets[1].phrases[0].id)
  expect book.sheets[0].phrases.size == count and book.is_sound()
  expect book.sheets[0].phrases[count - 1].is_same_as(book.sheets[1].phrases[0])
}

type Id = Int where 0 <= it < 12
type Label = milk | more | eat

type Step =
  | add_sheet
  | remove_sheet(Id)
  | add_phrase(Id)
  | reuse_phrase(Id, Id)
  | remove_phrase(Id)
  | add_card(Id, Label)
  | remove_card(Id, Id)
  | relabel(Id, Label)
  | learn(Id)
  | remove_sign(Id)

test "no run of changes leaves a book unsound" (steps: List<Step>) {
  var book = book_of(["MILK MORE,MILK"])
  for step in steps {
    match step {
      :add_sheet => _ = book.add_sheet()
      :remove_sheet(id) => book.remove_sheet(id)
      :add_phrase(id) => _ = book.add_phrase(id)
      :reuse_phrase(sheet, phrase) => book.reuse_phrase(sheet, phrase)
      :remove_phrase(id) => book.remove_phrase(id)
      :add_card(id, label) => book.add_cards(id, label.name)
      :remove_card(phrase, card) => book.remove_card(phrase, card)
      :relabel(id, label) => book.relabel(id, label.name)
      :learn(id) => book.change_sign(id, sign => sign.is_learned = true)
      :remove_sign(id) => book.remove_sign(id)
    }

    expect book.is_sound()
  }
}

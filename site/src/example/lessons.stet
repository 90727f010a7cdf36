// The book that a first visit opens on.
import ../rules/book { Book }
import ../rules/cue { Cue, Face }
import ../rules/phrase { Span }
import ./signs { example_signs }

const learned: List<Text> = ["YOU", "MORE", "EAT", "WHERE", "PLEASE", "THANK-YOU"]

pub fn example_book() -> Book {
  var book = Book { is_example: true }

  story = add_sheet(edit book, "Story time")
  add_phrase(edit book, story, "BOOK WHERE", "Where's the book?", [(:brows_down, 0, 1)])
  add_phrase(edit book, story, "MORE PLEASE", "More, please!", [])
  add_phrase(edit book, story, "THANK-YOU", "Thank you.", [(:smile, 0, 0)])

  snack = add_sheet(edit book, "Snack time")
  add_phrase(edit book, snack, "YOU WANT MORE MILK", "Do you want more milk?", [(:brows_up, 0, 3)])
  add_phrase(edit book, snack, "YOUR MILK WHERE", "Where's your milk?", [
    (:brows_up, 0, 1), (:brows_down, 2, 2),
  ])
  add_phrase(edit book, snack, "EAT FINISH YOU", "Are you all done eating?", [(:brows_up, 0, 2)])

  for example in example_signs() {
    id = book.sign_called(example.label) else panic("an example sign isn't on a sheet")
    book.change_sign(id, sign => {
      (sign.meaning, sign.note, sign.sketch) = (example.meaning, example.note, example.sketch)
      sign.is_learned = learned.has(example.label)
    })
  }

  book
}

fn add_sheet(edit book: Book, title: Str) -> Int {
  id = book.add_sheet()
  book.change_sheet(id, sheet => (sheet.title, sheet.phrases) = (title, []))
  id
}

// Each cue comes with the positions of its first and last signs.
fn add_phrase(
  edit book: Book,
  sheet: Int,
  labels: Str,
  translation: Str,
  cues: [(Face, Size, Size)],
) {
  id = book.add_phrase(sheet)
  book.add_cards(id, labels)
  book.change_phrase(id, phrase => {
    phrase.translation = translation
    for (face, first, last) in cues { phrase.stretch_cue(Cue.of(face), none, Span { first, last }) }
  })
}

expect example_book().is_sound()

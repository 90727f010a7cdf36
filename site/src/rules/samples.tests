// Small books for the rules' tests.
import ./book { Book }
import ./cue { Cue }
import ./phrase { Span }

// Each sheet is written as its phrases, with a comma between them, as in "YOU EAT,MORE".
pub fn book_of(sheets: [Str], learned: Str = "") -> Book {
  var book = Book {}
  for phrases in sheets {
    id = book.add_sheet()
    book.change_sheet(id, sheet => sheet.phrases.clear())
    for typed in phrases.split(',') {
      phrase = book.add_phrase(id)
      book.add_cards(phrase, typed)
    }
  }

  for label in learned.words() {
    book.change_sign(book.sign_called(label) else continue, sign => sign.is_learned = true)
  }

  book
}

pub fn labels(book: Book, signs: [Int]) -> Text { signs.map(id => book.sign(id).label).join(" ") }

// Four titled sheets, whose phrases have translations and some cues.
pub fn four_lessons() -> Book {
  var book =
    book_of(["YOU WANT MILK,EAT FINISH", "BATH TIME,DUCK WHERE", "YOU WANT BOOK", "GO PLAY"])
  for i, title in ["Meals", "Bath", "Bed", "Park"] { book.sheets[i].title = title }
  book.sheets[0].phrases[0].translation = "Do you want milk?"
  book.sheets[0].phrases[1].translation = "All done."
  book.sheets[1].phrases[0].translation = "Bath time!"
  book.sheets[1].phrases[1].translation = "Where's the duck?"
  book.sheets[2].phrases[0].translation = "Do you want a book?"
  book.sheets[3].phrases[0].translation = "Let's play."
  book.sheets[0].phrases[0].stretch_cue(Cue.of(:brows_up), none, Span { first: 0, last: 2 })
  book.sheets[1].phrases[1].stretch_cue(Cue.of(:brows_down), none, Span { first: 1, last: 1 })
  book.sheets[2].phrases[0].stretch_cue(Cue.of(:brows_up), none, Span { first: 0, last: 2 })
  book
}

// Small books for the rules' tests.
import ./book { Book }

// Each sheet is written as its phrases, with a comma between them, as in "YOU EAT,MORE".
pub fn book_of(sheets: [Str], learned: Str = "") -> Book {
  var book = Book {}
  for phrases in sheets {
    id = book.add_sheet()
    book.change_sheet(id, sheet => sheet.phrases.clear())
    for typed in phrases.split(',') {
      phrase = book.add_phrase(id)
      book.add_cards(phrase, typed)
    }
  }

  for label in learned.words() {
    book.change_sign(book.sign_called(label) else continue, sign => sign.is_learned = true)
  }

  book
}

pub fn labels(book: Book, signs: [Int]) -> Text { signs.map(id => book.sign(id).label).join(" ") }

// What it means for a book to be sound, in the words that the proofs use. `Book.is_sound` is proved
// to test just this.
import unicode
import ./book { Book, is_one_word }
import ./phrase { Phrase }
import ./sheet { Sheet }
import ./sign { Sign }

pub spec fn is_sound(book: Book) -> Bool { book.sheets.size > 0 and is_consistent(book) }

// All of soundness but having a sheet, which a book lacks for a moment as its last one is removed.
pub spec fn is_consistent(book: Book) -> Bool {
  has_fresh_ids(book) and has_its_signs(book) and are_well_labeled(book.signs)
}

// No two things have the same id, and nothing has one that's still to be given out.
pub spec fn has_fresh_ids(book: Book) -> Bool {
  every id: Int {
    uses_in_book(book, id) <= if id < book.next_id { 1 } else { 0 }
  }
}

pub spec fn uses_in_book(book: Book, id: Int) -> Int {
  Int(book.signs.has(id)) + book.sheets.sum(sheet => uses_in_sheet(sheet, id))
}

pub spec fn uses_in_sheet(sheet: Sheet, id: Int) -> Int {
  claim result >= 0

  Int(sheet.id == id) + sheet.phrases.sum(phrase => uses_in_phrase(phrase, id))
}

pub spec fn uses_in_phrase(phrase: Phrase, id: Int) -> Int {
  claim result >= 0

  Int(phrase.id == id) + phrase.cards.count(card => card.id == id)
}

// Every card's sign is in the book.
pub spec fn has_its_signs(book: Book) -> Bool {
  every sheet in book.sheets {
    every phrase in sheet.phrases {
      every card in phrase.cards { book.signs.has(card.sign) }
    }
  }
}

// Each sign is kept under its own id, and its label is one word that's no other sign's.
pub spec fn are_well_labeled(signs: Map<Int, Sign>) -> Bool {
  every id, sign in signs {
    sign.id == id and is_one_word(sign.label) and every other_id, other in signs {
      other_id == id or unicode.folded(other.label) != unicode.folded(sign.label)
    }
  }
}

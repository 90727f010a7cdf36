// Lays out both versions of a sheet. The practice sheet leaves off the phrases that are unticked,
// and the rest keep their numbers, so either can be checked against the other.
import ./book { Book }
import ./layout { Layout, arrange, lay_out }
import ./phrase { Phrase }
import ./sheet { Sheet }

pub data Layouts { full: Layout, practice: Layout }

pub fn lay_out_both(book: Book, index: Size) -> Layouts {
  require index < book.sheets.size

  // The layout is never shown a tick, so none can affect the full sheet or another sheet.
  ticked = all_ticked(book)
  left_off = unticked_positions(book.sheets[index].phrases)
  full = lay_out(ticked, index)
  practice = if left_off.is_empty() {
    full
  } else {
    arrange(ticked, index, full.review_phrases, full.strip, left_off)
  }

  Layouts { full, practice }
}

fn all_ticked(book: Book) -> Book {
  Book {
    ..book,
    sheets: book.sheets.map(sheet => Sheet {
      ..sheet,
      phrases: sheet.phrases.map(phrase => Phrase { ..phrase, is_practiced: true }),
    }),
  }
}

fn unticked_positions(phrases: [Phrase]) -> List<Size> {
  var positions = List<Size>()
  for at, phrase in phrases {
    if not phrase.is_practiced { positions.push(at) }
  }

  positions
}

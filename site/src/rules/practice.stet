// Lays out both versions of a sheet. The practice sheet leaves off the phrases that are unticked,
// and the rest keep their numbers, so either can be checked against the other.
import ./book { Book }
import ./layout { Layout, arrange, cards_except, lay_out }
import ./passages { Passage }
import ./phrase { Phrase }
import ./reading { are_passages_of, read_well }
import ./review_phrases { phrases_at }
import ./sheet { Sheet }
import ./tiles { reminds_at_first_use, reminds_once }

pub data Layouts { full: Layout, practice: Layout }

pub fn lay_out_both(book: Book, index: Size) -> Layouts {
  require index < book.sheets.size
  claim identical(result.full, lay_out(all_ticked(book), index))

  // The practice sheet has the ticked phrases in order, and then the full sheet's review.
  spec own = book.sheets[index].phrases
  spec places = result.full.review_phrases
  claim result.practice.review_phrases == places and result.practice.strip == result.full.strip
  claim result.practice.tiles().map(tile => tile.card)
    == own.filter(phrase => phrase.is_practiced).flat_map(phrase => phrase.cards)
      + phrases_at(places, book.sheets).flat_map(phrase => phrase.cards)
      + result.full.strip
  claim every tile in result.practice.tiles() {
    tile.passage >= own.size or own[tile.passage].is_practiced
  }

  // A phrase has the same number and translation on both.
  spec lines = result.practice.lines()
  claim every line in lines {
    every other in result.full.lines() {
      if line.tiles.first()?.passage == other.tiles.first()?.passage {
        line.setting.section == other.setting.section
      }
    }
  }

  // Leaving a phrase off never leaves the family without help for a sign that's still printed.
  claim reminds_at_first_use(result.practice.tiles(), book.learned())
  claim reminds_once(result.practice.tiles(), book.learned())

  // Its headings and its cues keep the full sheet's rules.
  spec passages = result.practice.passages
  claim are_passages_of(passages, all_ticked(book).sheets, index, places, result.practice.strip)
  claim read_well(lines, passages)

  // The layout is never shown a tick, so none can affect the full sheet or another sheet.
  ticked = all_ticked(book)
  unticked = unticked_positions(book.sheets[index].phrases)
  full = lay_out(ticked, index)
  practice = if unticked.is_empty() {
    full
  } else {
    Layout { ..full, pages: arrange(full.passages, ticked.sheets[index].name(), ticked, unticked) }
  }

  proof has_ticked_cards(book.sheets[index].phrases, full.passages, unticked)
  proof flat_map_same(
    phrases_at(full.review_phrases, book.sheets),
    phrase => phrase.cards,
    full.passages[book.sheets[index].phrases.size..full.passages.size - 1],
    passage => passage.cards,
  )

  Layouts { full, practice }
}

// Emptying the unticked phrases leaves the cards of the ticked ones, and all that follows them.
proof fn has_ticked_cards(own: [Phrase], passages: [Passage], unticked: [Size]) {
  require own.size <= passages.size
  require every at in 0..own.size { identical(passages[at].cards, own[at].cards) }
  require every at in 0..passages.size {
    unticked.has(at) == (at < own.size and not own[at].is_practiced)
  }

  claim cards_except(unticked, passages)
    == own.filter(phrase => phrase.is_practiced).flat_map(phrase => phrase.cards)
      + passages[own.size..].flat_map(passage => passage.cards)

  if passages.size > 0 {
    rest = passages.size - 1
    has_ticked_cards(own[..min(own.size, rest)], passages[..rest], unticked)
  }
}

// Whether two books are the same but for their ticks.
spec fn differ_only_in_ticks(a: Book, b: Book) -> Bool {
  identical(Book { ..a, sheets: b.sheets }, b)
    and a.sheets.size == b.sheets.size
    and every i, sheet in a.sheets {
      others = b.sheets[i].phrases
      identical(Sheet { ..sheet, phrases: others }, b.sheets[i])
        and sheet.phrases.size == others.size
        and every at, phrase in sheet.phrases {
          identical(Phrase { ..phrase, is_practiced: others[at].is_practiced }, others[at])
        }
    }
}

// No tick changes a full sheet, or any practice sheet but its own.
pub proof fn ticks_change_nothing_else(a: Book, b: Book, index: Size) {
  require index < a.sheets.size, differ_only_in_ticks(a, b)
  claim if lay_out_both(a, index) returns was and lay_out_both(b, index) returns now {
    identical(now.full, was.full)
      and if identical(a.sheets[index], b.sheets[index]) { identical(now.practice, was.practice) }
  }

  prove identical(all_ticked(a), all_ticked(b))
}

fn all_ticked(book: Book) -> Book {
  claim differ_only_in_ticks(book, result)

  Book {
    ..book,
    sheets: book.sheets.map(sheet => Sheet {
      ..sheet,
      phrases: sheet.phrases.map(phrase => Phrase { ..phrase, is_practiced: true }),
    }),
  }
}

fn unticked_positions(phrases: [Phrase]) -> List<Size> {
  claim every at in 0..phrases.size { result.has(at) == not phrases[at].is_practiced }
  claim every at in result { at < phrases.size }

  var positions = List<Size>()
  for at, phrase in phrases {
    if not phrase.is_practiced { positions.push(at) }
  }

  positions
}

// Lays a sheet out on pages. The full sheet and the practice sheet are drawn from one layout, so
// either can be checked against the other card for card.
import ./book { Book }
import ./gaps { Gaps }
import ./line { Line, Section, Setting }
import ./measures { card_gap, page_width }
import ./phrase { Card, Phrase }
import ./review { has_no_repeats, review_for }
import ./sheet { CardSize, Sheet }
import ./tiles { Tile, reminds_at_first_use, reminds_once, tiles_of }
import ./wrap { Fit, wrap }

// Each card is measured with the gap after it, and the last on a line needs none.
const line_room = page_width + card_gap

// `strip` is the review strip's cards, which are also the last lines of `pages`.
pub data Layout { pages: List<List<Line>>, strip: List<Card> }

// Everything that's printed, in reading order.
pub fn Layout.tiles(self) -> List<Tile> {
  @pages.flat_map(page => page).flat_map(line => line.tiles)
}

// Whether the practice sheet keeps any label because its box would be empty without it.
pub fn Layout.keeps_a_label(self, gaps: Gaps, book: Book) -> Bool {
  @pages.any(page => page.any(line => {
    line.tiles.any(tile => gaps.refuses_gap(tile, book.sign(tile.card.sign), line.is_review()))
  }))
}

// Whether a sign is on a sheet that's earlier in the list, and isn't on this one.
spec fn is_due(sign: Int, book: Book, index: Size) -> Bool {
  require index < book.sheets.size

  not book.sheets[index].shows(sign)
    and any earlier in 0..index { book.sheets[earlier].shows(sign) }
}

pub fn lay_out(book: Book, index: Size) -> Layout {
  require index < book.sheets.size

  // The sheet's own cards come in the order entered, then its review strip, and nothing else.
  claim result.tiles().map(tile => tile.card) == book.sheets[index].cards() + result.strip
  claim reminds_at_first_use(result.tiles(), book.learned())
  claim reminds_once(result.tiles(), book.learned())

  // The strip has signs that are due, once each and with no cues. It's only short if it has them
  // all.
  spec reviewed = result.strip.map(card => card.sign)
  claim every card in result.strip { is_due(card.sign, book, index) and card.cues.is_empty() }
  claim has_no_repeats(reviewed) and reviewed.size <= book.sheets[index].review_size
  claim reviewed.size == book.sheets[index].review_size or every sign: Int {
    if is_due(sign, book, index) { reviewed.has(sign) }
  }

  // A learned sign never goes ahead of one that's due and still unfamiliar, or takes its place.
  claim every at in 0..reviewed.size {
    if book.learned().has(reviewed[at]) {
      every sign: Int {
        if is_due(sign, book, index) and not book.learned().has(sign) { reviewed[..at].has(sign) }
      }
    }
  }

  sheet = book.sheets[index]
  strip = strip_of(book, index)

  // The strip goes last, as if it were a phrase, so its unfamiliar signs get their reminders too.
  tiles = tiles_of(sheet.phrases + [Phrase { id: 0, cards: strip }], book.learned())
  Layout { pages: pages_of(lines_of(tiles, sheet, book), sheet, book), strip }
}

fn lines_of(tiles: [Tile], sheet: Sheet, book: Book) -> List<Line> {
  claim identical(result.flat_map(line => line.tiles), tiles)

  rows = wrap(tiles, tiles.map(tile => fit_across(tile, sheet, book)), line_room)
  var lines = List<Line>()
  for row in rows { lines.push(Line(row, setting_of(row, sheet))) }
  lines
}

fn pages_of(lines: [Line], sheet: Sheet, book: Book) -> List<List<Line>> {
  claim identical(result.flat_map(page => page), lines)

  room = measures.room_for_lines(sheet.name())
  wrap(lines, lines.map(line => fit_down(line, lines, room, book)), room)
}

// A sign has no card of its own in the strip, so it borrows the sign's id, which no card has.
fn strip_of(book: Book, index: Size) -> List<Card> {
  signs = review_for(book.sheets[index], book.sheets[..index], book.learned())
  signs.map(sign => Card { id: sign, sign })
}

fn card_size_of(tile: Tile, sheet: Sheet) -> CardSize {
  if tile.phrase < sheet.phrases.size { sheet.card_size } else { :small }
}

// A phrase always begins a new line.
fn fit_across(tile: Tile, sheet: Sheet, book: Book) -> Fit {
  sign = book.sign(tile.card.sign)
  size = measures.tile_size(sign, tile.has_reminder, card_size_of(tile, sheet)).width() + card_gap
  Fit { size, needs: if tile.position == 0 { size + line_room } else { size } }
}

// A phrase is kept on one page, unless it's longer than a page.
fn fit_down(line: Line, lines: [Line], room: Int, book: Book) -> Fit {
  size = line.height(book)
  if not line.has_heading() { return Fit.of(size) }
  whole = lines
    .filter(other => other.setting.section == line.setting.section)
    .sum(each => each.height(book))
  Fit { size, needs: if whole <= room { max(size, whole) } else { size } }
}

fn setting_of(row: [Tile], sheet: Sheet) -> Setting {
  first = row[0]
  card_size = card_size_of(first, sheet)
  phrase = sheet.phrases.get(first.phrase)
    else return Setting { section: :review, card_size, cues_before: [], cues_after: [] }

  // A phrase that has no cards yet isn't printed, so it doesn't take a number.
  number = sheet.phrases[..first.phrase].count(each => not each.cards.is_empty()) + 1
  Setting {
    section: :phrase(number, phrase.translation),
    card_size,
    cues_before: phrase.cards.get(first.position - 1)?.cues else [],
    cues_after: phrase.cards.get(first.position + row.size)?.cues else [],
  }
}

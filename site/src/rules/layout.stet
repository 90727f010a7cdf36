// Lays a sheet out on pages. practice.stet does that for the full sheet and the practice sheet.
import ./bars { Bar, are_drawn_over, are_parts_of, bars_over, cut_to }
import ./book { Book }
import ./cue { Cue }
import ./line { Line, Setting }
import ./measures { card_gap, page_width }
import ./passages { Passage, passages_of }
import ./phrase { Card, Span }
import ./reading {
  are_passages_of, holds_one_passage, is_a_run, is_joined_up, keeps_its_lanes, opens_only_cut_ends,
  read_well,
}
import ./review_phrases {
  Place, are_all_different, are_well_chosen, is_among, phrases_at, review_phrases_of,
}
import ./strip { has_no_repeats, is_sign_due, strip_of }
import ./tiles { Tile, are_in_order, follows, reminds_at_first_use, reminds_once, tiles_of }
import ./wrap { Fit, start_of, wrap }

// Each card is measured with the gap after it, and the last on a line needs none.
const line_room = page_width + card_gap

pub data Layout {
  pages: List<List<Line>>,
  passages: List<Passage>,      // What its tiles are from. An unticked phrase is here too.
  review_phrases: List<Place>,  // Where in the book those are from.
  strip: List<Card>,
}

pub fn Layout.lines(self) -> List<Line> { @pages.flat_map(page => page) }

// Everything that's printed, in reading order.
pub fn Layout.tiles(self) -> List<Tile> { @lines().flat_map(line => line.tiles) }

// The full sheet.
pub fn lay_out(book: Book, index: Size) -> Layout {
  require index < book.sheets.size

  // A review phrase is an earlier sheet's phrase, and isn't the same as any other on this sheet.
  claim every place in result.review_phrases { is_among(place, book.sheets, index) }
  claim are_all_different(result.review_phrases, book.sheets, index)
  claim are_well_chosen(result.review_phrases, book.sheets, index)

  // The sheet's own cards come in the order entered, then its review phrases', then its review
  // strip, and nothing else.
  claim result.tiles().map(tile => tile.card)
    == book.sheets[index].cards()
      + phrases_at(result.review_phrases, book.sheets).flat_map(phrase => phrase.cards)
      + result.strip
  claim reminds_at_first_use(result.tiles(), book.learned())
  claim reminds_once(result.tiles(), book.learned())

  // Each has the right heading, and its cues read the same across every break.
  claim are_passages_of(result.passages, book.sheets, index, result.review_phrases, result.strip)
  claim read_well(result.lines(), result.passages)

  // The strip has signs that are due, once each and with no cues. It's only short if it has them
  // all.
  spec in_strip = result.strip.map(card => card.sign)
  claim every card in result.strip {
    is_sign_due(card.sign, book, index, result.review_phrases) and card.cues.is_empty()
  }

  claim has_no_repeats(in_strip) and in_strip.size <= book.sheets[index].strip_size
  claim in_strip.size == book.sheets[index].strip_size or every sign: Int {
    if is_sign_due(sign, book, index, result.review_phrases) { in_strip.has(sign) }
  }

  // A learned sign never goes ahead of one that's due and still unfamiliar, or takes its place.
  claim every at in 0..in_strip.size {
    if book.learned().has(in_strip[at]) {
      every sign: Int {
        if is_sign_due(sign, book, index, result.review_phrases) and not book.learned().has(sign) {
          in_strip[..at].has(sign)
        }
      }
    }
  }

  chosen = review_phrases_of(book.sheets, index)
  (review_phrases, strip) = (chosen[index], strip_of(book, index, chosen))
  passages = passages_of(book.sheets, index, review_phrases, strip)
  pages = arrange(passages, book.sheets[index].name(), book, unticked: [])
  Layout { pages, passages, review_phrases, strip }
}

// The cards of each passage that isn't at one of these positions.
pub spec fn cards_except(positions: [Size], passages: [Passage]) -> [Card] {
  last = passages.last() else return []
  before = cards_except(positions, passages[..passages.size - 1])
  if positions.has(passages.size - 1) { before } else { before + last.cards }
}

// Puts passages on pages that have this title. `unticked` has the positions of those that aren't to
// be printed.
pub fn arrange(passages: [Passage], title: Str, book: Book, unticked: [Size]) -> List<List<Line>> {
  spec lines = result.flat_map(page => page)
  spec printed = lines.flat_map(line => line.tiles)
  claim printed.map(tile => tile.card) == cards_except(unticked, passages)
  claim every tile in printed { not unticked.has(tile.passage) }
  claim reminds_at_first_use(printed, book.learned())
  claim reminds_once(printed, book.learned())
  claim read_well(lines, passages)

  // An unticked phrase has no tiles, so it takes no reminder from a card that is printed.
  tiles = tiles_of(emptied_at(unticked, passages), book.learned())
  pages_of(lines_of(tiles, passages, book), title, book)
}

fn emptied_at(positions: [Size], passages: [Passage]) -> List<Passage> {
  claim result.flat_map(passage => passage.cards) == cards_except(positions, passages)
  claim positions.size > 0 or identical(result, passages)
  claim result.size == passages.size and every at in 0..passages.size {
    if positions.has(at) { result[at].cards.size == 0 } else { identical(result[at], passages[at]) }
  }

  var emptied = List<Passage>()
  for at, passage in passages {
    emptied.push(if positions.has(at) { Passage { ..passage, cards: [] } } else { passage })
  }

  emptied
}

fn lines_of(tiles: [Tile], passages: [Passage], book: Book) -> List<Line> {
  proved require are_in_order(tiles, passages)
  claim identical(result.flat_map(line => line.tiles), tiles)
  claim read_well(result, passages)

  groups = tiles_by_line(tiles, passages, book)
  bars = passages.map(passage => bars_over(passage.cards))
  var lines = List<Line>()
  for group in groups { lines.push(line_of(group, bars[group[0].passage], passages)) }

  proof flat_map_same(lines, line => line.tiles, groups, group => group)
  prove every i in 1..lines.size {
    every cue: Cue { is_joined_up(lines[i - 1], lines[i], cue) }
  } by {
    reading.neighbors_join_up(lines[i - 1], lines[i], passages, cue)
  }

  prove every i in 1..lines.size { keeps_its_lanes(lines[i - 1], lines[i]) } by {
    reading.neighbors_keep_lanes(lines[i - 1], lines[i], passages, bars[groups[i][0].passage])
  }

  lines
}

fn tiles_by_line(tiles: [Tile], passages: [Passage], book: Book) -> List<List<Tile>> {
  proved require are_in_order(tiles, passages)
  claim identical(result.flat_map(group => group), tiles)
  claim every group in result { is_a_run(group, passages) }
  claim result.is_empty() or result[0][0].position == 0
  claim every i in 1..result.size {
    follows(result[i - 1][result[i - 1].size - 1], result[i][0], passages)
  }

  groups = wrap(tiles, tiles.map(tile => fit_across(tile, passages, book)), line_room)
  prove every at in 0..groups.size { is_a_run(groups[at], passages) } by {
    reading.group_is_a_run(groups[at], start_of(groups, at), tiles, passages)
  }

  groups
}

// A passage always begins a new line.
fn fit_across(tile: Tile, passages: [Passage], book: Book) -> Fit {
  claim if tile.position == 0 { result.needs > line_room }

  sign = book.sign(tile.card.sign)
  card_size = passages[tile.passage].card_size
  size = measures.tile_size(sign, tile.has_reminder, card_size).width() + card_gap
  Fit { size, needs: if tile.position == 0 { size + line_room } else { size } }
}

// `bars` are those of the tiles' whole passage.
fn line_of(tiles: [Tile], bars: [Bar], passages: [Passage]) -> Line {
  proved require is_a_run(tiles, passages)
    and are_drawn_over(bars, passages[tiles[0].passage].cards)
  claim identical(result.tiles, tiles) and are_parts_of(result.bars, bars, tiles[0].position)
  claim holds_one_passage(result, passages) and opens_only_cut_ends(result, passages)

  passage = passages[tiles[0].passage]
  span = Span { first: tiles[0].position, last: tiles[0].position + tiles.size - 1 }
  Line(tiles, cut_to(bars, span), Setting {
    section: passage.section,
    card_size: passage.card_size,
    cues_before: passage.cards.get(span.first - 1)?.cues else [],
    cues_after: passage.cards.get(span.last + 1)?.cues else [],
  })
}

fn pages_of(lines: [Line], title: Str, book: Book) -> List<List<Line>> {
  claim identical(result.flat_map(page => page), lines)

  room = measures.room_for_lines(title)
  wrap(lines, lines.map(line => fit_down(line, lines, room, book)), room)
}

// A passage is kept on one page, unless it's longer than a page.
fn fit_down(line: Line, lines: [Line], room: Int, book: Book) -> Fit {
  size = line.height(book)
  if not line.has_heading() {
    return Fit { size, needs: size, lead: line.extra_height_at_top() }
  }

  whole = lines
    .filter(other => other.setting.section == line.setting.section)
    .sum(each => each.height(book))
  Fit { size, needs: if whole <= room { max(size, whole) } else { size } }
}

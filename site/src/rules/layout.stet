// Lays a sheet out on pages. practice.stet does that for the full sheet and the practice sheet.
import ./bars { Bar, are_drawn_over, are_parts_of, bars_over, cut_to }
import ./book { Book }
import ./cue { Cue }
import ./line { Line, Section, Setting }
import ./measures { card_gap, page_width }
import ./phrase { Card, Phrase, Span }
import ./reading {
  heads_a_new_phrase, holds_one_phrase, is_a_run, is_joined_up, keeps_its_lanes, names_its_source,
  opens_only_cut_ends,
}
import ./review_phrases { Place, are_all_different, are_well_chosen, is_among, review_phrases_of }
import ./sheet { CardSize, Sheet }
import ./strip { has_no_repeats, is_sign_due, strip_of }
import ./tiles { Tile, are_in_order, follows, reminds_at_first_use, reminds_once, tiles_of }
import ./wrap { Fit, start_of, wrap }

// Each card is measured with the gap after it, and the last on a line needs none.
const line_room = page_width + card_gap

// `review_phrases` says where in the book those are from. `strip` is the review strip's cards,
// which are also the last lines of `pages`.
pub data Layout { pages: List<List<Line>>, review_phrases: List<Place>, strip: List<Card> }

pub fn Layout.lines(self) -> List<Line> { @pages.flat_map(page => page) }

// Everything that's printed, in reading order.
pub fn Layout.tiles(self) -> List<Tile> { @lines().flat_map(line => line.tiles) }

// The full sheet.
pub fn lay_out(book: Book, index: Size) -> Layout {
  require index < book.sheets.size

  // A review phrase is an earlier sheet's phrase, and isn't the same as any other on this sheet.
  claim every place in result.review_phrases { is_among(place, book.sheets, index) }
  spec returning =
    result.review_phrases.map(place => book.sheets[place.sheet].phrases[place.phrase])
  claim are_all_different(result.review_phrases, book.sheets, index)
  claim are_well_chosen(result.review_phrases, book.sheets, index)

  // The sheet's own cards come in the order entered, then its review phrases', then its review
  // strip, and nothing else.
  claim result.tiles().map(tile => tile.card)
    == book.sheets[index].cards() + returning.flat_map(phrase => phrase.cards) + result.strip
  claim reminds_at_first_use(result.tiles(), book.learned())
  claim reminds_once(result.tiles(), book.learned())

  // A line holds one phrase, and is under that phrase's heading.
  spec lines = result.lines()
  spec sections = book.sheets[index].phrases + returning + [Phrase { id: 0, cards: result.strip }]
  claim every line in lines { holds_one_phrase(line, sections) }
  claim lines.is_empty() or lines[0].has_heading()
  claim every i in 1..lines.size { heads_a_new_phrase(lines[i - 1], lines[i]) }

  // Only a review phrase says where it's from, and it has small cards.
  spec names = result.review_phrases.map(place => book.sheets[place.sheet].name())
  claim every line in lines { names_its_source(line, book.sheets[index], names) }

  // A cue that's cut by a break is open on both sides of it, and no other end is open.
  claim every line in lines { opens_only_cut_ends(line, sections) }
  claim every i in 1..lines.size {
    every cue: Cue { is_joined_up(lines[i - 1], lines[i], cue) }
  }

  // It goes on in the same lane, so even a blank bar reads as covering just its own signs.
  claim every i in 1..lines.size { keeps_its_lanes(lines[i - 1], lines[i]) }

  // The strip has signs that are due, once each and with no cues. It's only short if it has them
  // all.
  spec in_strip = result.strip.map(card => card.sign)
  claim every card in result.strip {
    is_sign_due(card.sign, book, index, result.review_phrases) and card.cues.is_empty()
  }

  claim has_no_repeats(in_strip) and in_strip.size <= book.sheets[index].strip_size
  claim in_strip.size == book.sheets[index].strip_size or every sign: Int {
    if is_sign_due(sign, book, index, result.review_phrases) { in_strip.has(sign) }
  }

  // A learned sign never goes ahead of one that's due and still unfamiliar, or takes its place.
  claim every at in 0..in_strip.size {
    if book.learned().has(in_strip[at]) {
      every sign: Int {
        if is_sign_due(sign, book, index, result.review_phrases) and not book.learned().has(sign) {
          in_strip[..at].has(sign)
        }
      }
    }
  }

  chosen = review_phrases_of(book.sheets, index)
  arrange(book, index, chosen[index], strip_of(book, index, chosen), unticked: [])
}

// The cards of each phrase that isn't at one of these positions.
pub spec fn cards_except(positions: [Size], phrases: [Phrase]) -> [Card] {
  last = phrases.last() else return []
  before = cards_except(positions, phrases[..phrases.size - 1])
  if positions.has(phrases.size - 1) { before } else { before + last.cards }
}

// Whether a layout's lines keep the rules for headings and cues that `lay_out` claims.
pub spec fn reads_well(layout: Layout, book: Book, index: Size) -> Bool {
  sheet = book.sheets.get(index) else return false
  places = layout.review_phrases
  if not (every place in places { is_among(place, book.sheets, index) }) { return false }
  returning = places.map(place => book.sheets[place.sheet].phrases[place.phrase])
  sections = sheet.phrases + returning + [Phrase { id: 0, cards: layout.strip }]
  names = places.map(place => book.sheets[place.sheet].name())
  lines = layout.lines()
  (every line in lines { holds_one_phrase(line, sections) })
    and (every line in lines { names_its_source(line, sheet, names) })
    and (every line in lines { opens_only_cut_ends(line, sections) })
    and (lines.is_empty() or lines[0].has_heading())
    and (every i in 1..lines.size { heads_a_new_phrase(lines[i - 1], lines[i]) })
    and (every i in 1..lines.size { keeps_its_lanes(lines[i - 1], lines[i]) })
    and every i in 1..lines.size {
      every cue: Cue { is_joined_up(lines[i - 1], lines[i], cue) }
    }
}

// Puts a sheet on pages once its review has been chosen. `unticked` has the positions of its own
// phrases that aren't to be printed.
pub fn arrange(
  book: Book,
  index: Size,
  review_phrases: [Place],
  strip: [Card],
  unticked: [Size],
) -> Layout {
  require index < book.sheets.size
  proved require every place in review_phrases { is_among(place, book.sheets, index) }
  claim identical(result.review_phrases, review_phrases) and identical(result.strip, strip)
  spec own = book.sheets[index].phrases
  spec returning = review_phrases.map(place => book.sheets[place.sheet].phrases[place.phrase])
  claim result.tiles().map(tile => tile.card)
    == cards_except(unticked, own) + returning.flat_map(phrase => phrase.cards) + strip
  claim every tile in result.tiles() { tile.phrase >= own.size or not unticked.has(tile.phrase) }
  claim reminds_at_first_use(result.tiles(), book.learned())
  claim reminds_once(result.tiles(), book.learned())
  claim reads_well(result, book, index)

  sheet = book.sheets[index]
  earlier = phrases_at(review_phrases, book.sheets)
  sources = review_phrases.map(place => Text(book.sheets[place.sheet].name()))
  phrases = in_printed_order(sheet.phrases, earlier, strip)

  // A phrase that's left off still takes a number, but has no tiles. So it takes no reminder from a
  // card that is printed.
  printed = in_printed_order(emptied_at(unticked, sheet.phrases), earlier, strip)
  tiles = tiles_of(printed, book.learned())
  pages = pages_of(lines_of(tiles, phrases, sources, sheet, book), sheet, book)
  Layout { pages, review_phrases, strip }
}

fn phrases_at(places: [Place], sheets: [Sheet]) -> List<Phrase> {
  claim identical(result, places.map(place => sheets[place.sheet].phrases[place.phrase]))

  places.map(place => copy place.phrase_in(sheets))
}

fn emptied_at(positions: [Size], phrases: [Phrase]) -> List<Phrase> {
  claim result.flat_map(phrase => phrase.cards) == cards_except(positions, phrases)
  claim positions.size > 0 or identical(result, phrases)
  claim result.size == phrases.size and every at in 0..phrases.size {
    if positions.has(at) { result[at].cards.size == 0 } else { identical(result[at], phrases[at]) }
  }

  var emptied = List<Phrase>()
  for at, phrase in phrases {
    emptied.push(if positions.has(at) { Phrase { ..phrase, cards: [] } } else { phrase })
  }

  emptied
}

// The strip goes last, as if it were a phrase, so its unfamiliar signs get their reminders too.
fn in_printed_order(own: [Phrase], review_phrases: [Phrase], strip: [Card]) -> List<Phrase> {
  claim identical(result, own + review_phrases + [Phrase { id: 0, cards: strip }])
  claim result.flat_map(phrase => phrase.cards)
    == own.flat_map(phrase => phrase.cards)
      + review_phrases.flat_map(phrase => phrase.cards)
      + strip

  own + review_phrases + [Phrase { id: 0, cards: strip }]
}

fn lines_of(
  tiles: [Tile],
  phrases: [Phrase],
  sources: [Text],
  sheet: Sheet,
  book: Book,
) -> List<Line> {
  proved require are_in_order(tiles, phrases)
  claim identical(result.flat_map(line => line.tiles), tiles)
  claim every line in result {
    holds_one_phrase(line, phrases) and opens_only_cut_ends(line, phrases)
  }

  claim every line in result { names_its_source(line, sheet, sources) }
  claim result.is_empty() or result[0].has_heading()
  claim every i in 1..result.size { heads_a_new_phrase(result[i - 1], result[i]) }
  claim every i in 1..result.size { keeps_its_lanes(result[i - 1], result[i]) }
  claim every i in 1..result.size {
    every cue: Cue { is_joined_up(result[i - 1], result[i], cue) }
  }

  groups = groups_of(tiles, phrases, sheet, book)
  bars = phrases.map(phrase => bars_over(phrase.cards))
  var lines = List<Line>()
  for group in groups {
    lines.push(line_of(group, bars[group[0].phrase], phrases, sources, sheet))
  }

  proof flat_map_same(lines, line => line.tiles, groups, group => group)
  prove every i in 1..lines.size {
    every cue: Cue { is_joined_up(lines[i - 1], lines[i], cue) }
  } by {
    reading.neighbors_join_up(lines[i - 1], lines[i], phrases, cue)
  }

  prove every i in 1..lines.size { keeps_its_lanes(lines[i - 1], lines[i]) } by {
    reading.neighbors_keep_lanes(lines[i - 1], lines[i], phrases, bars[groups[i][0].phrase])
  }

  lines
}

fn groups_of(tiles: [Tile], phrases: [Phrase], sheet: Sheet, book: Book) -> List<List<Tile>> {
  proved require are_in_order(tiles, phrases)
  claim identical(result.flat_map(group => group), tiles)
  claim every group in result { is_a_run(group, phrases) }
  claim result.is_empty() or result[0][0].position == 0
  claim every i in 1..result.size {
    follows(result[i - 1][result[i - 1].size - 1], result[i][0], phrases)
  }

  groups = wrap(tiles, tiles.map(tile => fit_across(tile, sheet, book)), line_room)
  prove every r in 0..groups.size { is_a_run(groups[r], phrases) } by {
    reading.group_is_a_run(groups[r], start_of(groups, r), tiles, phrases)
  }

  groups
}

fn pages_of(lines: [Line], sheet: Sheet, book: Book) -> List<List<Line>> {
  claim identical(result.flat_map(page => page), lines)

  room = measures.room_for_lines(sheet.name())
  wrap(lines, lines.map(line => fit_down(line, lines, room, book)), room)
}

fn card_size_of(tile: Tile, sheet: Sheet) -> CardSize {
  if tile.phrase < sheet.phrases.size { sheet.card_size } else { :small }
}

// A phrase always begins a new line.
fn fit_across(tile: Tile, sheet: Sheet, book: Book) -> Fit {
  claim if tile.position == 0 { result.needs > line_room }

  sign = book.sign(tile.card.sign)
  size = measures.tile_size(sign, tile.has_reminder, card_size_of(tile, sheet)).width() + card_gap
  Fit { size, needs: if tile.position == 0 { size + line_room } else { size } }
}

// A phrase is kept on one page, unless it's longer than a page.
fn fit_down(line: Line, lines: [Line], room: Int, book: Book) -> Fit {
  size = line.height(book)
  if not line.has_heading() {
    return Fit { size, needs: size, lead: line.extra_height_at_top() }
  }

  whole = lines
    .filter(other => other.setting.section == line.setting.section)
    .sum(each => each.height(book))
  Fit { size, needs: if whole <= room { max(size, whole) } else { size } }
}

// `bars` are those of the group's whole phrase. `sources` has a sheet's name for each review
// phrase.
fn line_of(group: [Tile], bars: [Bar], phrases: [Phrase], sources: [Text], sheet: Sheet) -> Line {
  proved require is_a_run(group, phrases) and are_drawn_over(bars, phrases[group[0].phrase].cards)
  claim identical(result.tiles, group) and are_parts_of(result.bars, bars, group[0].position)
  claim holds_one_phrase(result, phrases) and opens_only_cut_ends(result, phrases)
  claim names_its_source(result, sheet, sources)

  first = group[0]
  phrase = phrases[first.phrase]

  // A phrase that has no cards yet isn't printed, so it doesn't take a number.
  number = phrases[..first.phrase].count(each => not each.cards.is_empty()) + 1
  span = Span { first: first.position, last: first.position + group.size - 1 }
  Line(group, cut_to(bars, span), Setting {
    section: if first.phrase == phrases.size - 1 {
      :strip
    } else {
      :phrase(number, phrase.translation, sources.get(first.phrase - sheet.phrases.size))
    },
    card_size: card_size_of(first, sheet),
    cues_before: phrase.cards.get(first.position - 1)?.cues else [],
    cues_after: phrase.cards.get(first.position + group.size)?.cues else [],
  })
}

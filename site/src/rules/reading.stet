// What a family has to be able to read off the printed lines. These are the words of the layout's
// claims, and none of them runs.
import ./bars { Bar, are_drawn_over, are_parts_of }
import ./cue { Cue }
import ./line { Line }
import ./passages { Passage }
import ./phrase { Card, Phrase }
import ./review_phrases { Place, is_among, phrases_at }
import ./sheet { CardSize, Sheet }
import ./tiles { Tile, are_in_order, follows }

// Whether the passages are the sheet's own phrases, in its size of cards and naming no other sheet,
// then the review phrases at `places`, with small cards and their sheets' names, and then the
// strip.
pub spec fn are_passages_of(
  passages: [Passage],
  sheets: [Sheet],
  index: Int,
  places: [Place],
  strip: [Card],
) -> Bool {
  sheet = sheets.get(index) else return false
  if not (every place in places { is_among(place, sheets, index) }) { return false }
  (own, returning) = (sheet.phrases, phrases_at(places, sheets))
  passages.size == own.size + places.size + 1
    and (every at in 0..own.size { prints_phrase(passages, at, own[at], sheet.card_size, none) })
    and (every at in 0..places.size {
      name = sheets[places[at].sheet].name()
      prints_phrase(passages, own.size + at, returning[at], :small, name)
    })
    and passages[passages.size - 1].section == :strip
    and identical(passages[passages.size - 1].cards, strip)
}

// Whether the passage at `at` has this phrase's cards, under its number and its translation.
spec fn prints_phrase(
  passages: [Passage],
  at: Int,
  phrase: Phrase,
  card_size: CardSize,
  source: Str?,
) -> Bool {
  passage = passages.get(at) else return false
  :phrase(number, translation, credited) = passage.section else return false
  identical(passage.cards, phrase.cards)
    and number == passages[..at].count(earlier => earlier.cards.size > 0) + 1
    and translation == phrase.translation
    and credited == source
    and passage.card_size == card_size
}

// Every rule for headings and cues. Both versions keep them all, so a new one goes here.
pub spec fn read_well(lines: [Line], passages: [Passage]) -> Bool {
  (every line in lines { holds_one_passage(line, passages) })
    and (lines.is_empty() or lines[0].has_heading())
    and (every i in 1..lines.size { heads_a_new_passage(lines[i - 1], lines[i]) })
    and (every line in lines { opens_only_cut_ends(line, passages) })
    and (every i in 1..lines.size { keeps_its_lanes(lines[i - 1], lines[i]) })
    and every i in 1..lines.size {
      every cue: Cue { is_joined_up(lines[i - 1], lines[i], cue) }
    }
}

// Whether these are the cards of one passage from some point on, with none skipped.
pub spec fn is_a_run(tiles: [Tile], passages: [Passage]) -> Bool {
  first = tiles.first() else return false
  passage = passages.get(first.passage) else return false
  every i in 0..tiles.size {
    tiles[i].passage == first.passage
      and tiles[i].position == first.position + i
      and passage.cards.get(first.position + i) == tiles[i].card
  }
}

// Whether a line is a part of one passage, has that passage's heading and size of cards, and shows
// the heading if the passage begins there.
pub spec fn holds_one_passage(line: Line, passages: [Passage]) -> Bool {
  if not is_a_run(line.tiles, passages) { return false }
  passage = passages[line.tiles[0].passage]
  line.setting.section == passage.section
    and line.setting.card_size == passage.card_size
    and line.is_in_strip() == (passage.section == :strip)
    and line.has_heading() == (line.tiles[0].position == 0)
}

// Whether a bar's end is open just where the next card of the passage is off the line and has its
// cue.
pub spec fn opens_only_cut_ends(line: Line, passages: [Passage]) -> Bool {
  first = line.tiles.first() else return false
  passage = passages.get(first.passage) else return false
  every bar in line.bars {
    goes_back = passage.cards.get(first.position - 1) is some(card) and card.cues.has(bar.cue)
    goes_on =
      passage.cards.get(first.position + line.tiles.size) is some(card) and card.cues.has(bar.cue)
    line.is_open_before(bar) == (bar.span.first == 0 and goes_back)
      and line.is_open_after(bar) == (bar.span.last == line.tiles.size - 1 and goes_on)
  }
}

// Whether the lower line has a heading just if it begins another passage.
spec fn heads_a_new_passage(above: Line, below: Line) -> Bool {
  last = above.tiles.last() else return false
  first = below.tiles.first() else return false
  below.has_heading() == (first.passage != last.passage)
}

// Whether a cue is open on both sides of this break if it's cut by it, and otherwise on neither.
pub spec fn is_joined_up(above: Line, below: Line, cue: Cue) -> Bool {
  last = above.tiles.last() else return false
  first = below.tiles.first() else return false
  is_cut = last.passage == first.passage and last.card.cues.has(cue) and first.card.cues.has(cue)
  above.bars.any(bar => bar.cue == cue and above.is_open_after(bar)) == is_cut
    and below.bars.any(bar => bar.cue == cue and below.is_open_before(bar)) == is_cut
}

// Whether a reader who follows an open bar along its lane, over this break, comes to the same cue,
// and finds that cue in no other lane. A blank bar has nothing else to go by.
pub spec fn keeps_its_lanes(above: Line, below: Line) -> Bool {
  every cut in above.bars {
    every rest in below.bars {
      if above.is_open_after(cut) and below.is_open_before(rest) {
        (cut.lane == rest.lane) == (cut.cue == rest.cue)
      }
    }
  }
}

// A group of tiles stays in one passage if no card after its first begins a passage.
pub proof fn group_is_a_run(group: [Tile], start: Int, tiles: [Tile], passages: [Passage]) {
  require group.size > 0,
    0 <= start,
    start + group.size <= tiles.size,
    are_in_order(tiles, passages)
  require every i in 0..group.size { identical(group[i], tiles[start + i]) }
  require every i in 1..group.size { group[i].position != 0 }
  claim is_a_run(group, passages)
}

// Each line's bars cover its own cards exactly, so a cut cue has a bar at both edges of the break.
pub proof fn neighbors_join_up(above: Line, below: Line, passages: [Passage], cue: Cue) {
  require is_a_run(above.tiles, passages), opens_only_cut_ends(above, passages)
  require is_a_run(below.tiles, passages), opens_only_cut_ends(below, passages)
  require follows(above.tiles[above.tiles.size - 1], below.tiles[0], passages)
  claim is_joined_up(above, below, cue)
}

// Both lines' bars are cut from their passage's, where a cue is level and has its lane to itself.
pub proof fn neighbors_keep_lanes(above: Line, below: Line, passages: [Passage], bars: [Bar]) {
  require is_a_run(above.tiles, passages), opens_only_cut_ends(above, passages)
  require is_a_run(below.tiles, passages), opens_only_cut_ends(below, passages)
  require follows(above.tiles[above.tiles.size - 1], below.tiles[0], passages)
  require are_drawn_over(bars, passages[below.tiles[0].passage].cards)
  require are_parts_of(below.bars, bars, below.tiles[0].position)
  require below.has_heading() or are_parts_of(above.bars, bars, above.tiles[0].position)
  claim keeps_its_lanes(above, below)
}

// What a family has to be able to read off the printed lines. These are the words of the layout's
// claims, and none of them runs.
//
// `phrases` is a sheet's own phrases, then its review phrases, and then its review strip as if it
// were one more.
import ./bars { Bar, are_drawn_over, are_parts_of }
import ./cue { Cue }
import ./line { Line }
import ./phrase { Phrase }
import ./sheet { Sheet }
import ./tiles { Tile, are_in_order, follows }

// Whether these are the cards of one phrase from some point on, with none skipped.
pub spec fn is_a_run(tiles: [Tile], phrases: [Phrase]) -> Bool {
  first = tiles.first() else return false
  phrase = phrases.get(first.phrase) else return false
  every i in 0..tiles.size {
    tiles[i].phrase == first.phrase
      and tiles[i].position == first.position + i
      and phrase.cards.get(first.position + i) == tiles[i].card
  }
}

// Whether a line is a part of one phrase, has that phrase's number and translation, and shows them
// if the phrase begins there.
pub spec fn holds_one_phrase(line: Line, phrases: [Phrase]) -> Bool {
  if not is_a_run(line.tiles, phrases) { return false }
  index = line.tiles[0].phrase
  is_named_right = match line.setting.section {
    :phrase(number, translation, _) => index < phrases.size - 1
      and translation == phrases[index].translation
      and number == phrases[..index].count(phrase => phrase.cards.size > 0) + 1
    :strip => index == phrases.size - 1
  }

  is_named_right
    and line.is_in_strip() == (index == phrases.size - 1)
    and line.has_heading() == (line.tiles[0].position == 0)
}

// Whether a line of one of the sheet's own phrases has the sheet's size of cards and names no other
// sheet, and a review phrase's has small cards and its own name from `sources`.
pub spec fn names_its_source(line: Line, sheet: Sheet, sources: [Text]) -> Bool {
  first = line.tiles.first() else return false
  :phrase(_, _, source) = line.setting.section else return true
  if first.phrase < sheet.phrases.size {
    source is none and line.setting.card_size == sheet.card_size
  } else {
    source == sources.get(first.phrase - sheet.phrases.size) and line.setting.card_size == :small
  }
}

// Whether a bar's end is open just where the next card of the phrase is off the line and has its
// cue.
pub spec fn opens_only_cut_ends(line: Line, phrases: [Phrase]) -> Bool {
  first = line.tiles.first() else return false
  phrase = phrases.get(first.phrase) else return false
  every bar in line.bars {
    goes_back = phrase.cards.get(first.position - 1) is some(card) and card.cues.has(bar.cue)
    goes_on =
      phrase.cards.get(first.position + line.tiles.size) is some(card) and card.cues.has(bar.cue)
    line.is_open_before(bar) == (bar.span.first == 0 and goes_back)
      and line.is_open_after(bar) == (bar.span.last == line.tiles.size - 1 and goes_on)
  }
}

// Whether the lower line has a heading just if it begins another phrase.
pub spec fn heads_a_new_phrase(above: Line, below: Line) -> Bool {
  last = above.tiles.last() else return false
  first = below.tiles.first() else return false
  below.has_heading() == (first.phrase != last.phrase)
}

// Whether a cue is open on both sides of this break if it's cut by it, and otherwise on neither.
pub spec fn is_joined_up(above: Line, below: Line, cue: Cue) -> Bool {
  last = above.tiles.last() else return false
  first = below.tiles.first() else return false
  is_cut = last.phrase == first.phrase and last.card.cues.has(cue) and first.card.cues.has(cue)
  above.bars.any(bar => bar.cue == cue and above.is_open_after(bar)) == is_cut
    and below.bars.any(bar => bar.cue == cue and below.is_open_before(bar)) == is_cut
}

// Whether a reader who follows an open bar along its lane, over this break, comes to the same cue,
// and finds that cue in no other lane. A blank bar has nothing else to go by.
pub spec fn keeps_its_lanes(above: Line, below: Line) -> Bool {
  every cut in above.bars {
    every rest in below.bars {
      if above.is_open_after(cut) and below.is_open_before(rest) {
        (cut.lane == rest.lane) == (cut.cue == rest.cue)
      }
    }
  }
}

// A group of tiles stays in one phrase if no card after its first begins a phrase.
pub proof fn group_is_a_run(group: [Tile], start: Int, tiles: [Tile], phrases: [Phrase]) {
  require group.size > 0, 0 <= start, start + group.size <= tiles.size, are_in_order(tiles, phrases)
  require every i in 0..group.size { identical(group[i], tiles[start + i]) }
  require every i in 1..group.size { group[i].position != 0 }
  claim is_a_run(group, phrases)
}

// Each line's bars cover its own cards exactly, so a cut cue has a bar at both edges of the break.
pub proof fn neighbors_join_up(above: Line, below: Line, phrases: [Phrase], cue: Cue) {
  require is_a_run(above.tiles, phrases), opens_only_cut_ends(above, phrases)
  require is_a_run(below.tiles, phrases), opens_only_cut_ends(below, phrases)
  require follows(above.tiles[above.tiles.size - 1], below.tiles[0], phrases)
  claim is_joined_up(above, below, cue)
}

// Both lines' bars are cut from their phrase's, where a cue is level and has its lane to itself.
pub proof fn neighbors_keep_lanes(above: Line, below: Line, phrases: [Phrase], bars: [Bar]) {
  require is_a_run(above.tiles, phrases), opens_only_cut_ends(above, phrases)
  require is_a_run(below.tiles, phrases), opens_only_cut_ends(below, phrases)
  require follows(above.tiles[above.tiles.size - 1], below.tiles[0], phrases)
  require are_drawn_over(bars, phrases[below.tiles[0].phrase].cards)
  require are_parts_of(below.bars, bars, below.tiles[0].position)
  require below.has_heading() or are_parts_of(above.bars, bars, above.tiles[0].position)
  claim keeps_its_lanes(above, below)
}

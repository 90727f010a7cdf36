// Decides which cards open out into reminder boxes. That's settled over the whole sheet before
// anything wraps, so no line or page break can affect it.
import ./passages { Passage }
import ./phrase { Card }

// A card, with which passage it's in and where.
pub data Tile { card: Card, passage: Size, position: Size, has_reminder: Bool }

// Whether just the first use of each unfamiliar sign has a reminder.
pub spec fn reminds_at_first_use(tiles: [Tile], learned: Set<Int>) -> Bool {
  every i in 0..tiles.size {
    sign = tiles[i].card.sign
    is_first_use = every earlier in 0..i { tiles[earlier].card.sign != sign }
    tiles[i].has_reminder == (is_first_use and not learned.has(sign))
  }
}

// Whether the family is never left without help for a sign, and never given it twice.
pub spec fn reminds_once(tiles: [Tile], learned: Set<Int>) -> Bool {
  every sign: Int {
    is_needed = tiles.any(tile => tile.card.sign == sign) and not learned.has(sign)
    reminders = tiles.count(tile => tile.card.sign == sign and tile.has_reminder)
    reminders == if is_needed { 1 } else { 0 }
  }
}

// Whether a tile's card is the one at the place that it names.
pub spec fn is_placed(tile: Tile, passages: [Passage]) -> Bool {
  passages.get(tile.passage) is some(passage) and passage.cards.get(tile.position) == tile.card
}

// Whether `next` is the card after `tile` in their passage, or else begins a later passage once
// that one has ended.
pub spec fn follows(tile: Tile, next: Tile, passages: [Passage]) -> Bool {
  if ends_passage(tile, passages) {
    next.passage > tile.passage and next.position == 0
  } else {
    next.passage == tile.passage and next.position == tile.position + 1
  }
}

pub spec fn ends_passage(tile: Tile, passages: [Passage]) -> Bool {
  passages.get(tile.passage) is some(passage) and tile.position + 1 == passage.cards.size
}

// Whether the tiles go through each of their passages from its first card to its last.
pub spec fn are_in_order(tiles: [Tile], passages: [Passage]) -> Bool {
  (every tile in tiles { is_placed(tile, passages) })
    and (every i in 1..tiles.size { follows(tiles[i - 1], tiles[i], passages) })
    and (tiles.is_empty()
      or (tiles[0].position == 0 and ends_passage(tiles[tiles.size - 1], passages)))
}

pub fn tiles_of(passages: [Passage], learned: Set<Int>) -> List<Tile> {
  claim result.map(tile => tile.card) == passages.flat_map(passage => passage.cards)
  claim are_in_order(result, passages)
  claim reminds_at_first_use(result, learned)
  claim reminds_once(result, learned)

  var tiles = List<Tile>()
  for index, passage in passages {
    spec before = tiles.map(tile => tile.card)
    for position, card in passage.cards {
      invariant tiles.map(tile => tile.card) == before + passage.cards[..position]
      invariant every tile in tiles { is_placed(tile, passages) and tile.passage <= index }
      invariant every i in 1..tiles.size { follows(tiles[i - 1], tiles[i], passages) }
      invariant tiles.is_empty() or tiles[0].position == 0
      invariant match tiles.last() {
        none => position == 0
        some(last) => if position == 0 {
          last.passage < index and ends_passage(last, passages)
        } else {
          last.passage == index and last.position + 1 == position
        }
      }

      invariant reminds_at_first_use(tiles, learned) and reminds_once(tiles, learned)

      is_first_use = not tiles.any(tile => tile.card.sign == card.sign)
      has_reminder = is_first_use and not learned.has(card.sign)
      tiles.push(Tile { card, passage: index, position, has_reminder })
    }
  }

  tiles
}

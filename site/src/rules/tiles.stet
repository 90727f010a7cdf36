// Decides which cards open out into reminder boxes. That's settled over the whole sheet before
// anything wraps, so no line or page break can affect it.
import ./phrase { Card, Phrase }

// A card, with which phrase it's in and where.
pub data Tile { card: Card, phrase: Size, position: Size, has_reminder: Bool }

// Whether just the first use of each unfamiliar sign has a reminder.
pub spec fn reminds_at_first_use(tiles: [Tile], learned: Set<Int>) -> Bool {
  every i in 0..tiles.size {
    sign = tiles[i].card.sign
    is_first_use = every earlier in 0..i { tiles[earlier].card.sign != sign }
    tiles[i].has_reminder == (is_first_use and not learned.has(sign))
  }
}

// Whether the family is never left without help for a sign, and never given it twice.
pub spec fn reminds_once(tiles: [Tile], learned: Set<Int>) -> Bool {
  every sign: Int {
    is_needed = tiles.any(tile => tile.card.sign == sign) and not learned.has(sign)
    reminders = tiles.count(tile => tile.card.sign == sign and tile.has_reminder)
    reminders == if is_needed { 1 } else { 0 }
  }
}

// Whether a tile's card is the one at the place that it names.
pub spec fn is_placed(tile: Tile, phrases: [Phrase]) -> Bool {
  phrases.get(tile.phrase) is some(phrase) and phrase.cards.get(tile.position) == tile.card
}

// Whether `next` is the card after `tile` in their phrase, or else begins a later phrase once that
// one has ended.
pub spec fn follows(tile: Tile, next: Tile, phrases: [Phrase]) -> Bool {
  if ends_phrase(tile, phrases) {
    next.phrase > tile.phrase and next.position == 0
  } else {
    next.phrase == tile.phrase and next.position == tile.position + 1
  }
}

pub spec fn ends_phrase(tile: Tile, phrases: [Phrase]) -> Bool {
  phrases.get(tile.phrase) is some(phrase) and tile.position + 1 == phrase.cards.size
}

// Whether the tiles go through each of their phrases from its first card to its last.
pub spec fn are_in_order(tiles: [Tile], phrases: [Phrase]) -> Bool {
  (every tile in tiles { is_placed(tile, phrases) })
    and (every i in 1..tiles.size { follows(tiles[i - 1], tiles[i], phrases) })
    and (tiles.is_empty()
      or (tiles[0].position == 0 and ends_phrase(tiles[tiles.size - 1], phrases)))
}

pub fn tiles_of(phrases: [Phrase], learned: Set<Int>) -> List<Tile> {
  claim result.map(tile => tile.card) == phrases.flat_map(phrase => phrase.cards)
  claim are_in_order(result, phrases)
  claim reminds_at_first_use(result, learned)
  claim reminds_once(result, learned)

  var tiles = List<Tile>()
  for index, phrase in phrases {
    spec before = tiles.map(tile => tile.card)
    for position, card in phrase.cards {
      invariant tiles.map(tile => tile.card) == before + phrase.cards[..position]
      invariant every tile in tiles { is_placed(tile, phrases) and tile.phrase <= index }
      invariant every i in 1..tiles.size { follows(tiles[i - 1], tiles[i], phrases) }
      invariant tiles.is_empty() or tiles[0].position == 0
      invariant match tiles.last() {
        none => position == 0
        some(last) => if position == 0 {
          last.phrase < index and ends_phrase(last, phrases)
        } else {
          last.phrase == index and last.position + 1 == position
        }
      }

      invariant reminds_at_first_use(tiles, learned) and reminds_once(tiles, learned)

      is_first_use = not tiles.any(tile => tile.card.sign == card.sign)
      has_reminder = is_first_use and not learned.has(card.sign)
      tiles.push(Tile { card, phrase: index, position, has_reminder })
    }
  }

  tiles
}

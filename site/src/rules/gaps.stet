// The practice sheet's gaps. They only blank things, and never move them.
import json { Json }
import ./sign { Sign }
import ./tiles { Tile }

pub table Pattern | label: Str {
  every_other     | "Every other sign"
  learned         | "Signs we've learned"
  every_sign      | "Every sign"
  cues            | "Facial cues"
  translations    | "Translations"
}

// `chosen` has the cards that someone has blanked or filled in by hand, by their ids.
pub data Gaps { pattern: Pattern = :every_other, chosen: Map<Int, Bool> = Map() }

pub Pattern is Json
pub Gaps is Json

// How much of a card is blank.
pub type Gap = nothing | label | whole

pub spec fn is_drawn(sign: Sign) -> Bool {
  sign.sketch.marks.any(mark => mark != :line([]) and mark != :arrow([]))
}

// Whether a reminder box with this gap shows its sign's label, a drawing or a note.
pub spec fn shows_something(sign: Sign, gap: Gap) -> Bool {
  gap == :nothing or (gap == :label and (is_drawn(sign) or not sign.note.is_blank()))
}

// Whether the family wants this card blank. A choice by hand beats the pattern, and no pattern
// takes a card in the strip that has no drawing.
pub spec fn is_gap_wanted(gaps: Gaps, tile: Tile, sign: Sign, is_in_strip: Bool) -> Bool {
  if gaps.chosen.has(tile.card.id) { return gaps.chosen[tile.card.id] }
  if is_in_strip and not is_drawn(sign) { return false }
  gaps.pattern == :every_sign
    or (gaps.pattern == :learned and sign.is_learned)
    or (gaps.pattern == :every_other and (tile.position + 1) % 2 == 1)
}

pub spec fn would_be_empty(tile: Tile, sign: Sign, is_in_strip: Bool) -> Bool {
  if tile.has_reminder {
    not shows_something(sign, :label)
  } else {
    is_in_strip and not is_drawn(sign)
  }
}

pub fn Gaps.gap_at(self, tile: Tile, sign: Sign, is_in_strip: Bool) -> Gap {
  // Practice never takes away the only help that an unfamiliar sign has.
  claim if tile.has_reminder { shows_something(sign, result) }

  // A gap is refused for just two reasons: it would empty a reminder box, or a card in the strip.
  claim (result != :nothing)
    == (is_gap_wanted(self, tile, sign, is_in_strip)
      and not would_be_empty(tile, sign, is_in_strip))

  if needs_label(tile, sign, is_in_strip) or not @asks_for_gap(tile, sign, is_in_strip) {
    return :nothing
  }

  if tile.has_reminder or is_in_strip { :label } else { :whole }
}

// Whether this is a reminder box or a card in the strip that has only its label to show.
pub fn needs_label(tile: Tile, sign: Sign, is_in_strip: Bool) -> Bool {
  claim result == would_be_empty(tile, sign, is_in_strip)

  not sign.sketch.has_drawing()
    and if tile.has_reminder { sign.note.is_blank() } else { is_in_strip }
}

// Whether this is a reminder box that would be a gap, if it didn't need its label.
pub fn Gaps.refuses_gap(self, tile: Tile, sign: Sign, is_in_strip: Bool) -> Bool {
  claim result
    == (tile.has_reminder
      and is_gap_wanted(self, tile, sign, is_in_strip)
      and would_be_empty(tile, sign, is_in_strip))

  tile.has_reminder
    and needs_label(tile, sign, is_in_strip)
    and @asks_for_gap(tile, sign, is_in_strip)
}

fn Gaps.asks_for_gap(self, tile: Tile, sign: Sign, is_in_strip: Bool) -> Bool {
  // A sign in the review strip has no phrase to be guessed from, so it needs its sketch as a clue.
  has_clue = not is_in_strip or sign.sketch.has_drawing()
  @chosen.get(tile.card.id) else (has_clue and @pattern.blanks(tile, sign))
}

fn Pattern.blanks(self, tile: Tile, sign: Sign) -> Bool {
  match self {
    :every_other => tile.position % 2 == 0
    :learned => sign.is_learned
    :every_sign => true
    :cues | :translations => false
  }
}

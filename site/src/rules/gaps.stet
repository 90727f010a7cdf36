// What the practice sheet leaves out. It only blanks things, and never moves them.
import json { Json }
import ./sign { Sign }
import ./tiles { Tile }

pub table Pattern | label: Str {
  every_other     | "Every other sign"
  learned         | "Signs we've learned"
  every_sign      | "Every sign"
  cues            | "Facial cues"
  translations    | "Translations"
}

// `chosen` has the cards that someone has blanked or filled in by hand, by their ids.
pub data Gaps { pattern: Pattern = :every_other, chosen: Map<Int, Bool> = Map() }

pub Pattern is Json
pub Gaps is Json

// How much of a card is blank.
pub type Gap = nothing | label | whole

// Whether a reminder box with this gap shows its sign's label, a drawing or a note.
spec fn shows_something(sign: Sign, gap: Gap) -> Bool {
  is_drawn = sign.sketch.marks.any(mark => mark != :line([]) and mark != :arrow([]))
  gap == :nothing or (gap == :label and (is_drawn or not sign.note.is_blank()))
}

pub fn Gaps.gap_at(self, tile: Tile, sign: Sign, is_review: Bool) -> Gap {
  // Practice never takes away the only help that an unfamiliar sign has.
  claim if tile.has_reminder { shows_something(sign, result) }

  // That's the only reason for refusing a gap.
  spec would_be_empty = tile.has_reminder and not shows_something(sign, :label)
  claim (result != :nothing) == (@asks_for_gap(tile, sign, is_review) and not would_be_empty)

  if needs_label(tile, sign) or not @asks_for_gap(tile, sign, is_review) { return :nothing }
  if tile.has_reminder or is_review { :label } else { :whole }
}

// Whether this is a reminder box that has only its label to show.
pub fn needs_label(tile: Tile, sign: Sign) -> Bool {
  tile.has_reminder and not sign.sketch.has_drawing() and sign.note.is_blank()
}

// Whether the card would be a gap, if it didn't need its label.
pub fn Gaps.refuses_gap(self, tile: Tile, sign: Sign, is_review: Bool) -> Bool {
  needs_label(tile, sign) and @asks_for_gap(tile, sign, is_review)
}

fn Gaps.asks_for_gap(self, tile: Tile, sign: Sign, is_review: Bool) -> Bool {
  // A sign in the review strip has no phrase to be guessed from, so it needs its sketch as a clue.
  has_clue = not is_review or sign.sketch.has_drawing()
  @chosen.get(tile.card.id) else (has_clue and @pattern.blanks(tile, sign))
}

fn Pattern.blanks(self, tile: Tile, sign: Sign) -> Bool {
  match self {
    :every_other => tile.position % 2 == 0
    :learned => sign.is_learned
    :every_sign => true
    :cues | :translations => false
  }
}

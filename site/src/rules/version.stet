// Which version of a sheet is being drawn, and so what's left blank on it.
import ./gaps { Gap, Gaps, Pattern, is_drawn, is_gap_wanted, shows_something, would_be_empty }
import ./sign { Sign }
import ./tiles { Tile }

pub type Version = full | practice(Gaps)

pub fn Version.title(self) -> Str {
  if self == :full { "Full sheet" } else { "Practice sheet" }
}

pub fn Version.blanks(self, pattern: Pattern) -> Bool {
  // The full sheet has all of its cues and translations.
  claim result == match self {
    :full => false
    :practice(gaps) => gaps.pattern == pattern
  }

  self is :practice(gaps) and gaps.pattern == pattern
}

pub fn Version.gap_at(self, tile: Tile, sign: Sign, is_in_strip: Bool) -> Gap {
  claim if self == :full { result == :nothing }
  claim if self is :practice(gaps) {
    (result != :nothing)
      == (is_gap_wanted(gaps, tile, sign, is_in_strip)
        and not would_be_empty(tile, sign, is_in_strip))
  }

  // A blanked card keeps its sketch if it's a reminder box or is in the review strip, and only
  // then.
  claim if result != :nothing { (result == :label) == (tile.has_reminder or is_in_strip) }
  claim if tile.has_reminder { shows_something(sign, result) }

  // A card in the strip has no phrase to be guessed from, so it shows its label, a drawing or a
  // note. Only a reminder box prints a note.
  claim if is_in_strip and result != :nothing {
    result == :label and (is_drawn(sign) or (tile.has_reminder and not sign.note.is_blank()))
  }

  // Only a hand can blank one that has no drawing.
  claim if is_in_strip and result != :nothing and not is_drawn(sign) {
    self is :practice(gaps) and gaps.chosen.get(tile.card.id) == true
  }

  match self {
    :full => :nothing
    :practice(gaps) => gaps.gap_at(tile, sign, is_in_strip)
  }
}

pub fn Version.instructions(self) -> Str {
  if self == :full {
    return "Read the signs from left to right. A bar lasts for every sign beneath it."
  }

  "Sign each phrase and fill in the gaps, then check against the full sheet."
}

// Which version of a sheet is being drawn, and so what's left blank on it.
import ../rules/gaps { Gap, Gaps, Pattern }
import ../rules/sign { Sign }
import ../rules/tiles { Tile }

pub type Version = full | practice(Gaps)

pub fn Version.title(self) -> Str {
  if self == :full { "Full sheet" } else { "Practice sheet" }
}

pub fn Version.blanks(self, pattern: Pattern) -> Bool {
  self is :practice(gaps) and gaps.pattern == pattern
}

pub fn Version.gap_at(self, tile: Tile, sign: Sign, is_review: Bool) -> Gap {
  match self {
    :full => :nothing
    :practice(gaps) => gaps.gap_at(tile, sign, is_review)
  }
}

pub fn Version.instructions(self) -> Str {
  if self == :full {
    return "Read the signs from left to right. A bar lasts for every sign beneath it."
  }

  "Sign each phrase and fill in the gaps, then check against the full sheet."
}

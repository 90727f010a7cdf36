// What a change to the book has to leave alone. These are the words of the claims on typing,
// reusing and removing, and none of them runs.
import ./phrase { Phrase, are_same }
import ./sheet { Sheet }
import ./sign { Sign }

// Whether the sheets differ in nothing but the cards of the phrase at this place.
pub spec fn differ_only_at(was: [Sheet], now: [Sheet], sheet: Int, phrase: Int) -> Bool {
  now.size == was.size and every s in 0..was.size {
    identical(Sheet { ..now[s], phrases: was[s].phrases }, was[s])
      and now[s].phrases.size == was[s].phrases.size
      and every p in 0..was[s].phrases.size {
        (before, after) = (was[s].phrases[p], now[s].phrases[p])
        after.id == before.id
          and after.translation == before.translation
          and after.review == before.review
          and after.is_practiced == before.is_practiced
          and ((s == sheet and p == phrase) or after.cards == before.cards)
      }
  }
}

// Whether each sign in `was` is still there, just as it was.
pub spec fn keeps_signs(was: Map<Int, Sign>, now: Map<Int, Sign>) -> Bool {
  every id, sign in was { now.get(id) == sign }
}

// Whether each sign that has a meaning, a note or a sketch, or that's learned, is just as it was.
pub spec fn keeps_described_signs(was: Map<Int, Sign>, now: Map<Int, Sign>) -> Bool {
  every id, sign in was {
    is_described = sign.meaning != ""
      or sign.note != ""
      or sign.sketch.marks.size > 0
      or sign.sketch.backdrop != :blank
    if is_described or sign.is_learned { now.get(id) == sign }
  }
}

// Whether a sheet has gained a copy of `original`, and has lost only a last phrase that had no
// cards and no translation.
pub spec fn ends_with_copy(was: Sheet, now: Sheet, original: Phrase) -> Bool {
  added = now.phrases.last() else return false
  had_blank =
    was.phrases.last() is some(last) and last.cards.size == 0 and last.translation.is_blank()
  are_same(added, original)
    and added.translation == original.translation
    and added.review == original.review
    and added.is_practiced
    and identical(
      now.phrases[..now.phrases.size - 1],
      was.phrases[..was.phrases.size - Int(had_blank)],
    )
    and identical(Sheet { ..now, phrases: was.phrases }, was)
}

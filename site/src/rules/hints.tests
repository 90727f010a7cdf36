import ./gaps { Pattern }
import ./layout { lay_out }
import ./samples { book_of }

test "a label only counts as kept where a gap was asked for" {
  var book = book_of(["OLD", "KNOWN NEW"], learned: "KNOWN")
  layout = lay_out(book, 1)
  expect keeps_a_label(layout, Gaps { pattern: :every_sign }, book)
  for pattern in [Pattern.every_other, :learned, :cues, :translations] {
    expect not keeps_a_label(layout, Gaps { pattern }, book)
  }

  // No pattern blanks a sign in the strip that has no sketch, but a hand may have.
  (new, in_strip) = (layout.tiles()[1].card.id, layout.strip[0].id)
  var gaps = Gaps { pattern: :every_sign }
  gaps.chosen[new] = false
  expect not keeps_a_label(layout, gaps, book)
  gaps.chosen[in_strip] = true
  expect keeps_a_label(layout, gaps, book)
}

test "a sketch is only wanted for a learned sign that's in the strip" {
  for (learned, is_wanted) in [("OLD", true), ("NOW", false)] {
    book = book_of(["OLD NOW", "NOW"], learned: learned)
    expect wants_a_sketch(lay_out(book, 1), book) == is_wanted
    expect not wants_a_sketch(lay_out(book, 0), book)
  }
}

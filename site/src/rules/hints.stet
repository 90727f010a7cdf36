// When the preview has to say why a card on the practice sheet isn't a gap.
import ./book { Book }
import ./gaps { Gaps }
import ./layout { Layout }

// Whether the practice sheet keeps any reminder's label because its box would be empty without it.
pub fn keeps_a_label(layout: Layout, gaps: Gaps, book: Book) -> Bool {
  layout.pages.any(page => page.any(line => {
    line.tiles.any(tile => gaps.refuses_gap(tile, book.sign(tile.card.sign), line.is_in_strip()))
  }))
}

// Whether the strip has a learned sign with nothing drawn, which can't be a gap.
pub fn wants_a_sketch(layout: Layout, book: Book) -> Bool {
  layout.strip.any(card => {
    sign = book.sign(card.sign)
    sign.is_learned and not sign.sketch.has_drawing()
  })
}

// Reads the paper as a family would, by where things are really drawn.
import test_tabs { BoundingBox, BrowserTab, css }

// printed_line.css draws a bar 6.4 mm tall, in a lane of 7.4 mm. The preview scales both alike.
const lane_to_bar = 7.4 / 6.4

// What's printed on is 186 mm by 254 mm, at 96 pixels to the inch.
const printed_pixels = (703.0, 960.0)

pub data Piece { text: Text, box: BoundingBox }

// `line` and `cards` are positions in `tiles_on`: those of the bar's line, and those beneath the
// bar. `lane` is counted up from the cards, and takes every lane to be as tall as this bar's.
pub data DrawnBar {
  words: Text,
  box: BoundingBox,
  line: List<Size>,
  cards: List<Size>,
  lane: Int,
  is_open_before: Bool,
  is_open_after: Bool,
}

pub fn pieces(tab: BrowserTab, selector: Str) -> List<Piece> {
  texts = tab.texts(css(".page {selector}"))
  if texts.is_empty() { return [] }
  boxes = tab.bounding_boxes(css(".page {selector}"))
  List.filled_by(texts.size, i => Piece { text: texts[i], box: boxes[i] })
}

pub fn texts_in(tile: BoundingBox, found: [Piece]) -> List<Text> {
  found.filter(piece => piece.box.overlaps(tile)).map(piece => piece.text)
}

pub fn is_level(a: BoundingBox, b: BoundingBox) -> Bool { (a.y - b.y).abs() < 1.0 }

pub fn shares_columns(a: BoundingBox, b: BoundingBox) -> Bool {
  a.x < b.x + b.width and b.x < a.x + a.width
}

// The cards' places, from the top and then from the left.
pub fn tiles_on(tab: BrowserTab) -> List<BoundingBox> {
  var tiles = pieces(tab, ".tile").map(tile => tile.box)
  tiles.sort_with((a, b) => if is_level(a, b) { a.x < b.x } else { a.y < b.y })
  tiles
}

pub fn bars_on(tab: BrowserTab) -> List<DrawnBar> {
  tiles = tiles_on(tab)
  positions = List.filled_by(tiles.size, at => Size(at))
  (open_before, open_after) = (pieces(tab, ".open-before"), pieces(tab, ".open-after"))
  pieces(tab, ".bar").map(bar => {
    below = tiles.first_where(tile => tile.y > bar.box.y) else panic("nothing is below a bar")
    line = positions.filter(at => is_level(tiles[at], below))
    lanes_up = (below.y - bar.box.y) / (bar.box.height * lane_to_bar)
    DrawnBar {
      words: bar.text,
      box: bar.box,
      line,
      cards: line.filter(at => shares_columns(tiles[at], bar.box)),
      lane: (lanes_up - 1.0).round().to_int() else panic("a bar has no height"),
      is_open_before: open_before.has(bar),
      is_open_after: open_after.has(bar),
    }
  })
}

// Each bar's words and the labels of the cards beneath it.
pub fn printed_cues(tab: BrowserTab) -> List<Text> {
  (tiles, labels) = (tiles_on(tab), pieces(tab, ".gloss"))
  bars_on(tab).map(bar => {
    "{bar.words}: {bar.cards.flat_map(at => texts_in(tiles[at], labels)).join(" ")}"
  })
}

// A page that held too much would have grown. This ends with the tab no longer printing.
pub fn expect_pages_fit(tab: BrowserTab) {
  tab.set_printing(true)
  for page in tab.bounding_boxes(css(".printed")) {
    expect (page.width.round(), page.height.round()) == printed_pixels
  }

  tab.set_printing(false)
}

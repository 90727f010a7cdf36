// One printed line, with all of its layers: a heading, the cues' bars, the cards and their
// meanings.
import ./bars { Bar, are_apart, cover_exactly }
import ./book { Book }
import ./cue { Cue }
import ./measures
import ./passages { Section }
import ./sheet { CardSize }
import ./tiles { Tile }

pub fn continued(translation: Str) -> Text { "{translation} (continued)" }

pub fn credit(source: Str) -> Text { "Review, from {source}" }

// A cue that's also on the card before the line, or on the one after it, is drawn with an open end.
pub data Setting {
  section: Section,
  card_size: CardSize,
  cues_before: List<Cue>,
  cues_after: List<Cue>,
}

// Whatever cards a line is given, its bars cover exactly the ones that have their cues.
pub type Line {
  pub readonly tiles: List<Tile>,
  pub readonly bars: List<Bar>,
  pub readonly setting: Setting,
}
  claim cover_exactly(@bars, @tiles.map(tile => tile.card)) and are_apart(@bars)

pub fn Line.new(take tiles: List<Tile>, take bars: List<Bar>, take setting: Setting) -> Line {
  proved require cover_exactly(bars, tiles.map(tile => tile.card)) and are_apart(bars)
  claim result.tiles == tiles and result.bars == bars and result.setting == setting

  Line { tiles, bars, setting }
}

pub fn Line.has_heading(self) -> Bool { @tiles.first()?.position == 0 }

pub fn Line.is_in_strip(self) -> Bool { @setting.section == :strip }

pub fn Line.lane_count(self) -> Int { @bars.map(bar => bar.lane + 1).max() else 0 }

pub fn Line.is_open_before(self, bar: Bar) -> Bool {
  bar.span.first == 0 and @setting.cues_before.has(bar.cue)
}

pub fn Line.is_open_after(self, bar: Bar) -> Bool {
  bar.span.last + 1 == @tiles.size and @setting.cues_after.has(bar.cue)
}

pub fn Line.size_of(self, tile: Tile, book: Book) -> measures.TileSize {
  measures.tile_size(book.sign(tile.card.sign), tile.has_reminder, @setting.card_size)
}

pub fn Line.height(self, book: Book) -> Size {
  sizes = @tiles.map(tile => @size_of(tile, book))
  widths = sizes.map(size => size.width())
  meanings = List.filled_by(@tiles.size, i => {
    measures.meaning_height(book.sign(@tiles[i].card.sign), sizes[i].face)
  })

  above = if @has_heading() { @heading_height(is_repeated: false) } else { measures.line_gap }
  above + @lanes_height(widths) + tallest(sizes.map(size => size.height)) + tallest(meanings)
}

// At the top of a page, a line that has no heading of its own repeats its phrase's.
pub fn Line.extra_height_at_top(self) -> Size {
  @heading_height(is_repeated: true) - measures.line_gap
}

fn Line.heading_height(self, is_repeated: Bool) -> Size {
  match @setting.section {
    :phrase(_, translation, source) => measures.heading_height(
      if is_repeated { continued(translation) } else { translation }
    ) + if source is some(name) { measures.credit_height(credit(name)) } else { 0 }
    :strip => measures.heading_height("") + measures.line_gap
  }
}

fn Line.lanes_height(self, widths: [Size]) -> Size {
  var heights = List.filled(@lane_count(), Size(measures.lane_height))
  for bar in @bars {
    height = measures.bar_height(bar.cue, widths[bar.span.first..bar.span.last + 1].sum())
    heights[bar.lane] = max(heights[bar.lane], height)
  }

  heights.sum()
}

fn tallest(heights: [Size]) -> Size { heights.max() else 0 }

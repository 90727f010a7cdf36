// How large things are on paper, in tenths of a millimeter. The paper's style sheets use the same
// unit, and a test in a real browser checks that what's drawn fits the room that's allowed here.
import ./cue { Cue }
import ./lettering { Font }
import ./sheet { CardSize }
import ./sign { Sign }

// The part of a page that's printed on. It fits both A4 and US Letter, inside 12 mm margins.
pub const page_width = 1860
pub const page_height = 2540
pub const card_gap = 20

const title_font = Font { size: 70, leading: 80, is_bold: true }
const heading_font = Font { size: 42, leading: 52, is_bold: true }
const credit_font = Font { size: 28, leading: 34 }
const cue_font = Font { size: 26, leading: 28, is_bold: true }
const meaning_font = Font { size: 28, leading: 34 }

// A note of more letters than this gets a wider box.
const long_note = 120

// A card is as wide as `face`, and its reminder box adds `note` beside that.
data Scale { face: Size, picture: Size, note: Size, label_size: Size, note_size: Size }

table scale_of(size: CardSize) -> Scale {
  :small  => Scale { face: 215, picture: 165, note: 391, label_size: 30, note_size: 28 }
  :medium => Scale { face: 293, picture: 215, note: 313, label_size: 35, note_size: 30 }
  :large  => Scale { face: 450, picture: 340, note: 470, label_size: 50, note_size: 40 }
}

pub data TileSize {
  face: Size,
  note: Size,
  picture: Size,
  height: Size,
  label_font: Font,
  note_font: Font,
}

pub fn TileSize.width(self) -> Size { @face + @note }

pub fn tile_size(sign: Sign, has_reminder: Bool, size: CardSize) -> TileSize {
  scale = scale_of(size)
  label_font = Font { size: scale.label_size, leading: scale.label_size + 6, is_bold: true }
  note_font = Font { size: scale.note_size, leading: scale.note_size + 6 }

  // A long label widens its card, and only a very long one is broken.
  face = (label_font.width_of(sign.label) + 30).clamp(scale.face, 2 * scale.face)
  picture = if has_reminder { scale.face - 30 } else { scale.picture }
  height = picture + label_font.height_of(sign.label, face - 30) + 30
  card = TileSize { face, note: 0, picture, height, label_font, note_font }
  if not has_reminder { return card }

  note = if sign.note.char_count() > long_note { scale.note * 3 / 2 } else { scale.note }
  TileSize { ..card, note, height: max(height, note_font.height_of(sign.note, note - 40) + 80) }
}

pub fn meaning_height(sign: Sign, width: Size) -> Size {
  if sign.meaning.is_blank() { 0 } else { meaning_font.height_of(sign.meaning, width) + 8 }
}

// A lane is at least this tall, even one that's empty on its line.
pub const lane_height = 74

// A bar's face and its end marks take some of its width.
pub fn bar_height(cue: Cue, width: Size) -> Size {
  max(cue_font.height_of(cue.words, max(width - 85, 1)) + 18, lane_height)
}

// This includes the space above the heading, and leaves room beside it for the phrase's number.
pub fn heading_height(text: Str) -> Size {
  max(heading_font.height_of(text, page_width - 80), heading_font.leading) + 68
}

// Where a review phrase is from goes beneath its translation.
pub fn credit_height(text: Str) -> Size { credit_font.height_of(text, page_width - 80) }

// The space above a line that goes on from the one before.
pub const line_gap = 25

// What's left of a page once its title and its footer are on it.
pub fn room_for_lines(title: Str) -> Int {
  page_height - title_font.height_of(title, page_width - 400) - 120
}

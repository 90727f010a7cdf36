// How large things are on paper, in tenths of a millimeter. The paper's style sheets use the same
// unit, and a test in a real browser checks that what's drawn fits the room that's allowed here.
import ./cue { Cue }
import ./lettering { Font }
import ./sheet { CardSize }
import ./sign { Sign }

// The part of a page that's printed on. It fits both A4 and US Letter, inside 12 mm margins.
pub const page_width = 1860
pub const page_height = 2540
pub const card_gap = 20

const title_font = Font { size: 70, leading: 80 }
const heading_font = Font { size: 42, leading: 52 }
const small_font = Font { size: 28, leading: 34 }

// A note of more letters than this gets a wider box.
const long_note = 120

// A card is as wide as `face`, and its reminder box adds `note` beside that.
data Scale { face: Size, picture: Size, note: Size, label: Font }

table scale_of(size: CardSize) -> Scale {
  :small  => Scale { face: 215, picture: 150, note: 391, label: Font { size: 30, leading: 36 } }
  :medium => Scale { face: 293, picture: 215, note: 313, label: Font { size: 36, leading: 42 } }
  :large  => Scale { face: 450, picture: 340, note: 470, label: Font { size: 50, leading: 58 } }
}

pub data TileSize { face: Size, note: Size, picture: Size, label: Font, height: Size }

pub fn TileSize.width(self) -> Size { @face + @note }

pub fn tile_size(sign: Sign, has_reminder: Bool, size: CardSize) -> TileSize {
  Scale { face: usual_face, picture: usual_picture, note: usual_note, label } = scale_of(size)

  // A long label widens its card, and only a very long one is broken.
  face = (label.width_of(sign.label) + 30).clamp(usual_face, 2 * usual_face)
  picture = if has_reminder { usual_face - 30 } else { usual_picture }
  face_height = picture + label.height_of(sign.label, face - 30) + 30
  if not has_reminder {
    return TileSize { face, note: 0, picture, label, height: face_height }
  }

  note = if sign.note.char_count() > long_note { usual_note * 3 / 2 } else { usual_note }
  note_height = small_font.height_of(sign.note, note - 40) + 80
  TileSize { face, note, picture, label, height: max(face_height, note_height) }
}

pub fn meaning_height(sign: Sign, width: Size) -> Size {
  if sign.meaning.is_blank() { 0 } else { small_font.height_of(sign.meaning, width) + 8 }
}

// A bar's face and its end marks take some of its width.
pub fn bar_height(cue: Cue, width: Size) -> Size {
  max(small_font.height_of(cue.words, max(width - 85, 1)) + 14, 60) + 10
}

// This includes the space above the heading, and leaves room beside it for the phrase's number.
pub fn heading_height(text: Str) -> Size {
  max(heading_font.height_of(text, page_width - 80), heading_font.leading) + 68
}

// The space above a line that goes on from the one before.
pub const line_gap = 25

// What's left of a page once its title and its footer are on it.
pub fn room_for_lines(title: Str) -> Int {
  page_height - title_font.height_of(title, page_width - 400) - 120
}

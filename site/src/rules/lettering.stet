// Guesses how much paper some text will take, so that a sheet can be laid out without a browser.
// It errs on the large side of bold Arial. Lengths are in tenths of a millimeter.
import unicode
import ./wrap { Fit, wrap }

// `leading` is the distance from one line to the next.
pub data Font { size: Size, leading: Size }

// In hundredths of the font's size.
table letter_width(letter: Char) -> Size {
  ' ' or 'i' or 'j' or 'l' or 'I' or '.' or ',' or '\'' => 28
  'f' or 't' or 'r' or '-' or '(' or ')' or '!' or ':' => 39
  'm' or 'w' or 'M' or 'W' or '@' or '%' => 98
  'A'..='Z' or '&'                       => 78
  '!'..='~'                              => 62
  'À'..='ɏ'                              => 80
  else                                   => 130
}

pub fn Font.width_of(self, text: Str) -> Size {
  var hundredths: Size = 0
  for letter in text.chars { hundredths += letter_width(letter) }
  (hundredths * @size).ceil_div(100)
}

// The height of the text once it's wrapped at its spaces, which is 0 if it's blank.
pub fn Font.height_of(self, text: Str, room: Size) -> Size {
  space = @width_of(" ")
  widths = unicode.words(text).map(word => @width_of(word) + space)

  // A word that's wider than the room is broken, which may waste a letter's width on each line.
  lines = wrap(widths, widths.map(Fit.of), room + space).sum(line => {
    width = line.sum() - space
    if width <= room { 1 } else { width.ceil_div(max(room - @size, 1)) }
  })

  lines * @leading
}

const plain = Font { size: 100, leading: 120 }

expect plain.width_of("Milk") == 98 + 28 + 28 + 62
expect plain.height_of("  ", 500) == 0
expect plain.height_of("aa aa", 276) == 120
expect plain.height_of("aa aa", 275) == 240
expect plain.height_of("aaaaaaaaaa", 400) == 360

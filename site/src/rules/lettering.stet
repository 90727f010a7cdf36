// Guesses how much paper some text will take, so that a sheet can be laid out without a browser.
// It errs on the large side of Arial. Lengths are in tenths of a millimeter.
import unicode
import ./wrap { Fit, wrap }

// `leading` is the distance from one line to the next.
pub data Font { size: Size, leading: Size, is_bold: Bool = false }

// The regular and the bold width, in hundredths of the font's size.
table letter_widths(letter: Char) -> (Size, Size) {
  'i' or 'j' or 'l' or '\'' => (23, 28)
  ' ' or 'I' or '.' or ','  => (28, 28)
  'f' or 't' or '!' or ':'  => (28, 34)
  'r' or '-' or '(' or ')'  => (34, 39)
  'c' or 'k' or 's' or 'v' or 'x' or 'y' or 'z' => (50, 56)
  'a' or 'e' or '0'..='9'   => (56, 56)
  'w' or 'G' or 'O' or 'Q'  => (78, 78)
  'm' or 'M' or '%'         => (89, 89)
  'W' or '@'                => (102, 102)
  'A'..='Z' or '&'          => (73, 73)
  'a'..='z'                 => (56, 62)
  '!'..='~'                 => (59, 62)
  'À'..='ɏ'                 => (80, 80)
  else                      => (130, 130)
}

pub fn Font.width_of(self, text: Str) -> Size {
  var hundredths: Size = 0
  for letter in text.chars {
    (regular, bold) = letter_widths(letter)
    hundredths += if @is_bold { bold } else { regular }
  }

  (hundredths * @size).ceil_div(100)
}

// The height of the text once it's wrapped at its spaces, which is 0 if it's blank.
pub fn Font.height_of(self, text: Str, room: Size) -> Size {
  space = @width_of(" ")
  widths = unicode.words(text).map(word => @width_of(word) + space)

  // A word that's wider than the room is broken, which may waste a letter's width on each line.
  lines = wrap(widths, widths.map(Fit.of), room + space).sum(line => {
    width = line.sum() - space
    if width <= room { 1 } else { width.ceil_div(max(room - @size, 1)) }
  })

  lines * @leading
}

const plain = Font { size: 100, leading: 120 }

expect plain.width_of("Milk") == 89 + 23 + 23 + 50
expect plain.height_of("  ", 500) == 0
expect plain.height_of("aa aa", 252) == 120
expect plain.height_of("aa aa", 251) == 240
expect plain.height_of("aaaaaaaaaaa", 400) == 360

import ./book { Book }
import ./layout { lay_out }
import ./samples { book_of, labels }

const invisibles: List<Text> = [
  "\u{ad}",
  "\u{200b}",
  "\u{200c}",
  "\u{200d}",
  "\u{200e}",
  "\u{200f}",
  "\u{2060}",
  "\u{feff}",
]

const apostrophes: List<Text> = ["'", "‘", "’"]
const hyphens: List<Text> = ["-", "\u{2010}", "\u{2011}"]
const endings: List<Text> = ["", "…", "?", "…!", ".\u{200b}", "\u{ad},\u{2060}…"]

// These are four signs, however they're written.
table Word | plain: Str {
  dont     | "DON'T"
  bare     | "DONT"
  thanks   | "THANK-YOU"
  moms     | "MAMÁ'S-CUP"
}

// Each number picks from a list above, or a place in the word.
data Writing {
  word: Word,
  apostrophe: u8,
  hyphen: u8,
  hidden: List<(u8, u8)>,
  is_lower: Bool,
  is_decomposed: Bool,
}

fn pick(choices: [Text], number: u8) -> Text { choices[Int(number) % choices.size] }

fn Writing.text(self) -> Text {
  var text =
    @word.plain.replace("'", pick(apostrophes, @apostrophe)).replace("-", pick(hyphens, @hyphen))
  if @is_lower { text = unicode.lower(text) }
  if @is_decomposed { text = unicode.nfd(text) }
  var pieces = text.char_list().map(char => "{char}")
  for (place, which) in @hidden {
    pieces.insert(Int(place) % (pieces.size + 1), pick(invisibles, which))
  }

  pieces.join("")
}

fn type_in(edit book: Book, typed: Str) { book.add_cards(book.sheets[0].phrases[0].id, typed) }

test "a word is one sign with one reminder, however it's written" (typed: List<(Writing, u8)>) {
  var book = Book.blank()
  type_in(edit book, typed.map(((writing, end)) => writing.text() + pick(endings, end)).join(" "))
  words = typed.map(((writing, _)) => writing.word)
  tiles = lay_out(book, 0).tiles()
  expect tiles.size == words.size and book.signs.size == Set.of(words).size
  for i, word in words {
    first = words.find(word) else panic("it's in the list")
    expect tiles[i].card.sign == tiles[first].card.sign and tiles[i].has_reminder == (i == first)
  }

  expect book.is_sound()
}

test "a label is taken by any way of writing it, and by no other word" (
  one: Writing,
  other: Writing,
) {
  var book = Book.blank()
  type_in(edit book, "{one.text()} GO")
  [first, go] = book.sheets[0].signs() else panic("expected two cards")
  expect book.label_problem(first, other.text()) is none
  expect book.label_problem(go, other.text()) == if one.word == other.word { :taken } else { none }
}

test "each invisible character counts as nothing, wherever it is" {
  hidden = each(invisibles)
  var book = book_of(["MILK GO"])
  go = book.sheets[0].signs()[1]
  for typed in ["{hidden}MILK", "MI{hidden}LK", "MILK{hidden}", "MILK {hidden}"] {
    type_in(edit book, typed)
    expect book.label_problem(go, typed) == :taken
  }

  for typed in ["{hidden}", "{hidden}{hidden} {hidden}"] {
    type_in(edit book, "{typed} {typed}?{typed}")
    expect book.label_problem(go, typed) == :blank
  }

  expect labels(book, book.sheets[0].signs()) == "MILK GO MILK MILK MILK MILK"
}

expect match_key("VIE\u{302}\u{200b}\u{323}T") == match_key("VIỆT")

test "a new sign keeps the spelling that it was given" {
  book = book_of(["DON’T… THANK\u{2011}YOU\u{200b} \u{200e}MI\u{ad}LK WAIT…NOW don't"])
  expect labels(book, book.signs.keys()) == "DON’T THANK\u{2011}YOU \u{200e}MI\u{ad}LK WAIT…NOW"
}

test "a character that's just outside the list still makes another sign" {
  odd = each("\u{ac}", "\u{2bc}", "\u{2012}", "\u{2017}", "\u{201a}", "\u{2025}", "\u{2061}")
  expect book_of(["A A' A- A{odd}"]).signs.size == 4
}

// A book that has these signs, as the page could once make it.
fn older_book(spellings: [Text]) -> Book {
  var book = book_of([List.filled_by(spellings.size, i => "S{i}").join(" ")])
  for i, id in book.sheets[0].signs() { book.signs[id].label = spellings[i] }
  book
}

test "each of an older book's look-alikes is meant by its own spelling, whichever came first" {
  spellings: List<Text> = ["MAMÁ'S", "MAMÁ’S", "MAMÁ'S…", "MAMÁ'S\u{200b}", "MA\u{ad}MÁ'S"]
  var book = older_book(each(spellings, spellings.reversed()))
  expect book.is_sound()
  for id, sign in copy book.signs {
    for typed in [Text(sign.label), unicode.lower(sign.label), unicode.nfd(sign.label)] {
      type_in(edit book, typed)
      expect book.sheets[0].signs().last() == id
    }

    expect book.label_problem(id, sign.label) is none
    expect book.label_problem(id, "MAMÁ‘S") == :taken
  }

  expect book.signs.size == spellings.size
}

test "an older book's invisible sign stays, and can be given a label, but gets no more cards" {
  var book = older_book(["\u{200b}"])
  type_in(edit book, "\u{200b} \u{ad}")
  [id] = book.sheets[0].signs() else panic("expected one card")
  expect book.is_sound() and book.label_problem(id, "\u{200b}") == :blank
  book.relabel(id, "MILK")
  expect book.sign(id).label == "MILK"
}

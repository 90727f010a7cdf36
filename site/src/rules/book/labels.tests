import ../layout { lay_out }
import ../samples { book_of, labels }

fn first_sheet(book: Book) -> Text { labels(book, book.sheets[0].signs()) }

test "cards are added in the order typed, and a label in other capitals is the same sign" {
  book = book_of(["MILK you WANT milk"])
  expect first_sheet(book) == "MILK you WANT MILK"
  expect book.signs.size == 3
}

test "a label can't be blank, two words or another sign's" {
  var book = book_of(["MILK MORE"])
  milk = id_of(book, "MILK")
  expect book.label_problem(milk, " ") == :blank
  expect book.label_problem(milk, "OAT MILK") == :has_space
  expect book.label_problem(milk, " more ") == :taken
  book.relabel(milk, "more")
  expect first_sheet(book) == "MILK MORE"
  book.relabel(milk, " Milk ")
  expect first_sheet(book) == "Milk MORE"
}

test "cards typed into a phrase that has gone make no signs" {
  var book = Book.blank()
  book.add_cards(99, "MILK")
  expect book == Book.blank()
}

// A word is drawn in its parts, so the test knows its label without having to take it apart.
table Stem | spelling: Str {
  nothing  | ""
  upper    | "YOU"
  lower    | "you"
  dotted   | "A.M"
  repeated | "AGAIN++"
  opened   | "?WHO"
  joined   | "YES,NO"
  colon    | "CL:"
  quoted   | "\"OH!\""
  accented | "…CAFÉ"
}

table Ending  | spelling: Str {
  nothing     | ""
  comma       | ","
  period      | "."
  question    | "?"
  exclamation | "!"
  ellipsis    | "…"
  run         | "..?…!,"
}

type Typing = phrase(List<(Stem, Ending)>) | label_field(card: u8, word: (Stem, Ending))

fn spelled(word: (Stem, Ending)) -> Text { word.0.spelling + word.1.spelling }

fn place_of(label: Str, known: [Text]) -> Size? {
  known.find_where(other => other.upper_ascii() == label.upper_ascii())
}

test "each word means the sign of that label, or else of its stem" (steps: List<Typing>) {
  var book = Book.blank(), known = List<Text>(), cards = List<Size>()
  for step in steps {
    match step {
      :phrase(words) => {
        book.add_cards(book.sheets[0].phrases[0].id, words.map(spelled).join(" "))
        for word in words {
          stem = word.0.spelling
          if place_of(spelled(word), known) is some(place) {
            cards.push(place)
          } else if place_of(stem, known) is some(place) {
            cards.push(place)
          } else if stem != "" {
            cards.push(known.size)
            known.push(stem)
          }
        }
      }
      :label_field(card, word) => {
        place = cards.get(card) else continue
        label = spelled(word)
        book.relabel(book.sheets[0].signs()[card], label)
        if label != "" and (place_of(label, known) else place) == place { known[place] = label }
      }
    }

    expect book.signs.values().map(sign => sign.label) == known
    expect first_sheet(book) == cards.map(place => known[place]).join(" ")
    expect book.is_sound()
  }
}

const invisibles: List<Text> = [
  "\u{ad}",
  "\u{200b}",
  "\u{200c}",
  "\u{200d}",
  "\u{200e}",
  "\u{200f}",
  "\u{2060}",
  "\u{feff}",
]

const apostrophes: List<Text> = ["'", "‘", "’"]
const hyphens: List<Text> = ["-", "\u{2010}", "\u{2011}"]
const endings: List<Text> = ["", "…", "?", "…!", ".\u{200b}", "\u{ad},\u{2060}…"]

// These are four signs, however they're written.
table Word | plain: Str {
  dont     | "DON'T"
  bare     | "DONT"
  thanks   | "THANK-YOU"
  moms     | "MAMÁ'S-CUP"
}

// Each number picks from a list above, or a place in the word.
data Writing {
  word: Word,
  apostrophe: u8,
  hyphen: u8,
  hidden: List<(u8, u8)>,
  is_lower: Bool,
  is_decomposed: Bool,
}

fn pick(choices: [Text], number: u8) -> Text { choices[Int(number) % choices.size] }

fn Writing.text(self) -> Text {
  var text =
    @word.plain.replace("'", pick(apostrophes, @apostrophe)).replace("-", pick(hyphens, @hyphen))
  if @is_lower { text = unicode.lower(text) }
  if @is_decomposed { text = unicode.nfd(text) }
  var pieces = text.char_list().map(char => "{char}")
  for (place, which) in @hidden {
    pieces.insert(Int(place) % (pieces.size + 1), pick(invisibles, which))
  }

  pieces.join("")
}

fn type_in(edit book: Book, typed: Str) { book.add_cards(book.sheets[0].phrases[0].id, typed) }

test "a word is one sign with one reminder, however it's written" (typed: List<(Writing, u8)>) {
  var book = Book.blank()
  type_in(edit book, typed.map(((writing, end)) => writing.text() + pick(endings, end)).join(" "))
  words = typed.map(((writing, _)) => writing.word)
  tiles = lay_out(book, 0).tiles()
  expect tiles.size == words.size and book.signs.size == Set.of(words).size
  for i, word in words {
    first = words.find(word) else panic("it's in the list")
    expect tiles[i].card.sign == tiles[first].card.sign and tiles[i].has_reminder == (i == first)
  }

  expect book.is_sound()
}

test "a label is taken by any way of writing it, and by no other word" (
  one: Writing,
  other: Writing,
) {
  var book = Book.blank()
  type_in(edit book, "{one.text()} GO")
  [first, go] = book.sheets[0].signs() else panic("expected two cards")
  expect book.label_problem(first, other.text()) is none
  expect book.label_problem(go, other.text()) == if one.word == other.word { :taken } else { none }
}

test "each invisible character counts as nothing, wherever it is" {
  hidden = each(invisibles)
  var book = book_of(["MILK GO"])
  go = book.sheets[0].signs()[1]
  for typed in ["{hidden}MILK", "MI{hidden}LK", "MILK{hidden}", "MILK {hidden}"] {
    type_in(edit book, typed)
    expect book.label_problem(go, typed) == :taken
  }

  for typed in ["{hidden}", "{hidden}{hidden} {hidden}"] {
    type_in(edit book, "{typed} {typed}?{typed}")
    expect book.label_problem(go, typed) == :blank
  }

  expect labels(book, book.sheets[0].signs()) == "MILK GO MILK MILK MILK MILK"
}

expect match_key("VIE\u{302}\u{200b}\u{323}T") == match_key("VIỆT")

test "a new sign keeps the spelling that it was given" {
  book = book_of(["DON’T… THANK\u{2011}YOU\u{200b} \u{200e}MI\u{ad}LK WAIT…NOW don't"])
  expect labels(book, book.signs.keys()) == "DON’T THANK\u{2011}YOU \u{200e}MI\u{ad}LK WAIT…NOW"
}

test "a character that's just outside the list still makes another sign" {
  odd = each("\u{ac}", "\u{2bc}", "\u{2012}", "\u{2017}", "\u{201a}", "\u{2025}", "\u{2061}")
  expect book_of(["A A' A- A{odd}"]).signs.size == 4
}

// A book that has these signs, as the page could once make it.
fn older_book(spellings: [Text]) -> Book {
  var book = book_of([List.filled_by(spellings.size, i => "S{i}").join(" ")])
  for i, id in book.sheets[0].signs() { book.signs[id].label = spellings[i] }
  book
}

test "each of an older book's look-alikes is meant by its own spelling, whichever came first" {
  spellings: List<Text> = ["MAMÁ'S", "MAMÁ’S", "MAMÁ'S…", "MAMÁ'S\u{200b}", "MA\u{ad}MÁ'S"]
  var book = older_book(each(spellings, spellings.reversed()))
  expect book.is_sound()
  for id, sign in copy book.signs {
    for typed in [Text(sign.label), unicode.lower(sign.label), unicode.nfd(sign.label)] {
      type_in(edit book, typed)
      expect book.sheets[0].signs().last() == id
    }

    expect book.label_problem(id, sign.label) is none
    expect book.label_problem(id, "MAMÁ‘S") == :taken
  }

  expect book.signs.size == spellings.size
}

test "an older book's invisible sign stays, and can be given a label, but gets no more cards" {
  var book = older_book(["\u{200b}"])
  type_in(edit book, "\u{200b} \u{ad}")
  [id] = book.sheets[0].signs() else panic("expected one card")
  expect book.is_sound() and book.label_problem(id, "\u{200b}") == :blank
  book.relabel(id, "MILK")
  expect book.sign(id).label == "MILK"
}

// That a new label is one word is checked as the page runs, so nothing typed may fail that check.
const odd_pieces: List<Text> = [
  "A",
  "a",
  "ß",
  "K",
  "\u{212a}",
  "é",
  "\u{301}",
  ".",
  "?",
  " ",
  "\t",
  "\n",
  "\u{85}",
  "\u{a0}",
  "\u{200b}",
  "\u{3000}",
  "\u{feff}",
]

test "odd spaces and letters can be typed into a phrase or a label" {
  typed = each(odd_pieces) + each(odd_pieces) + each(odd_pieces)
  var book = book_of(["K MILK"])
  book.add_cards(book.sheets[0].phrases[0].id, typed)
  expect book.is_sound()
  book = book_of(["K MILK"])
  book.relabel(id_of(book, "MILK"), typed)
  expect book.is_sound()
}

test "a learned label is the same sign when its accent is pasted as a character of its own" {
  var book = book_of(["MAMÁ"], learned: "MAMÁ")
  book.add_cards(book.sheets[0].phrases[0].id, "MAMA\u{301}")
  expect book.signs.size == 1 and first_sheet(book) == "MAMÁ MAMÁ"
}

test "every way to write an accented label means one sign, in a phrase and in the label's field" {
  word = each("MAMÁ", "NIÑO", "ÜBER", "PHỞ", "ЧАЙ", "우유", "ごはん")
  ways = [Text(word), unicode.nfd(word), unicode.lower(word), unicode.nfd(unicode.lower(word))]
  (first, again) = (ways[each(0..4)], ways[each(0..4)])
  book = book_of(["{first} {again} {again}? MAMA"])
  expect first_sheet(book) == "{first} {first} {first} MAMA" and book.signs.size == 2
  expect book.label_problem(id_of(book, "MAMA"), again) == :taken
  expect book.label_problem(id_of(book, first), again) is none
}

test "an older book that has an accent both ways keeps both signs, and each label means its own" {
  var book = book_of(["MAMÁ X"])
  twin = id_of(book, "X")
  book.signs[twin].label = "MAMA\u{301}"
  book.add_cards(book.sheets[0].phrases[0].id, "MAMA\u{301} MAMÁ")
  expect first_sheet(book) == "MAMÁ MAMA\u{301} MAMA\u{301} MAMÁ"
  expect book.is_sound() and book.label_problem(twin, "MAMA\u{301}") is none
}

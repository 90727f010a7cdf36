import ./samples { book_of, labels }

fn first_sheet(book: Book) -> Text { labels(book, book.sheets[0].signs()) }

fn id_of(book: Book, label: Str) -> Int { book.sign_called(label) else panic("no such sign") }

test "cards are added in the order typed, and a label in other capitals is the same sign" {
  book = book_of(["MILK you WANT milk"])
  expect first_sheet(book) == "MILK you WANT MILK"
  expect book.signs.size == 3
}

test "a label can't be blank, two words or another sign's" {
  var book = book_of(["MILK MORE"])
  milk = id_of(book, "MILK")
  expect book.label_problem(milk, " ") == :blank
  expect book.label_problem(milk, "OAT MILK") == :has_space
  expect book.label_problem(milk, " more ") == :taken
  book.relabel(milk, "more")
  expect first_sheet(book) == "MILK MORE"
  book.relabel(milk, " Milk ")
  expect first_sheet(book) == "Milk MORE"
}

test "a typo is forgotten with its last card, but a sign with a note is kept" {
  var book = book_of(["MLIK MORE"])
  book.change_sign(id_of(book, "MORE"), sign => sign.note = "Tap twice")
  book.remove_phrase(book.sheets[0].phrases[0].id)
  expect labels(book, book.signs.keys()) == "MORE"
}

test "cards typed into a phrase that has gone make no signs" {
  var book = Book.blank()
  book.add_cards(99, "MILK")
  expect book == Book.blank()
}

test "a reused phrase only takes the place of a last one that has no cards and no translation" {
  (typed, translation, count) =
    each(("B", "", 2), ("", "Soon", 2), ("", " ", 1), (",", "", 2), (",B", "", 3))
  var book = book_of([typed, "A"])
  book.sheets[0].phrases[0].translation = translation
  book.reuse_phrase(book.sheets[0].id, book.sheets[1].phrases[0].id)
  expect book.sheets[0].phrases.size == count and book.is_sound()
  expect book.sheets[0].phrases[count - 1].is_same_as(book.sheets[1].phrases[0])
}

// A word is drawn in its parts, so the test knows its label without having to take it apart.
table Stem | spelling: Str {
  nothing  | ""
  upper    | "YOU"
  lower    | "you"
  dotted   | "A.M"
  repeated | "AGAIN++"
  opened   | "?WHO"
  joined   | "YES,NO"
  colon    | "CL:"
  quoted   | "\"OH!\""
  accented | "…CAFÉ"
}

table Ending  | spelling: Str {
  nothing     | ""
  comma       | ","
  period      | "."
  question    | "?"
  exclamation | "!"
  ellipsis    | "…"
  run         | "..?…!,"
}

type Typing = phrase(List<(Stem, Ending)>) | label_field(card: u8, word: (Stem, Ending))

fn spelled(word: (Stem, Ending)) -> Text { word.0.spelling + word.1.spelling }

fn place_of(label: Str, known: [Text]) -> Size? {
  known.find_where(other => other.upper_ascii() == label.upper_ascii())
}

test "each word means the sign of that label, or else of its stem" (steps: List<Typing>) {
  var book = Book.blank(), known = List<Text>(), cards = List<Size>()
  for step in steps {
    match step {
      :phrase(words) => {
        book.add_cards(book.sheets[0].phrases[0].id, words.map(spelled).join(" "))
        for word in words {
          stem = word.0.spelling
          if place_of(spelled(word), known) is some(place) {
            cards.push(place)
          } else if place_of(stem, known) is some(place) {
            cards.push(place)
          } else if stem != "" {
            cards.push(known.size)
            known.push(stem)
          }
        }
      }
      :label_field(card, word) => {
        place = cards.get(card) else continue
        label = spelled(word)
        book.relabel(book.sheets[0].signs()[card], label)
        if label != "" and (place_of(label, known) else place) == place { known[place] = label }
      }
    }

    expect book.signs.values().map(sign => sign.label) == known
    expect first_sheet(book) == cards.map(place => known[place]).join(" ")
    expect book.is_sound()
  }
}

type Id = Int where 0 <= it < 12
type Label = milk | more | eat

type Step =
  | add_sheet
  | remove_sheet(Id)
  | add_phrase(Id)
  | reuse_phrase(Id, Id)
  | remove_phrase(Id)
  | add_card(Id, Label)
  | remove_card(Id, Id)
  | relabel(Id, Label)
  | learn(Id)
  | remove_sign(Id)

test "no run of changes leaves a book unsound" (steps: List<Step>) {
  var book = book_of(["MILK MORE,MILK"])
  for step in steps {
    match step {
      :add_sheet => _ = book.add_sheet()
      :remove_sheet(id) => book.remove_sheet(id)
      :add_phrase(id) => _ = book.add_phrase(id)
      :reuse_phrase(sheet, phrase) => book.reuse_phrase(sheet, phrase)
      :remove_phrase(id) => book.remove_phrase(id)
      :add_card(id, label) => book.add_cards(id, label.name)
      :remove_card(phrase, card) => book.remove_card(phrase, card)
      :relabel(id, label) => book.relabel(id, label.name)
      :learn(id) => book.change_sign(id, sign => sign.is_learned = true)
      :remove_sign(id) => book.remove_sign(id)
    }

    expect book.is_sound()
  }
}

test "a damaged book isn't sound" {
  book = book_of(["MILK MORE"])
  expect not Book { ..book, signs: Map() }.is_sound()
  expect not Book { ..book, sheets: [] }.is_sound()
  expect not Book { ..book, sheets: book.sheets + book.sheets }.is_sound()
  expect not Book { ..book, next_id: 2 }.is_sound()
}

test "a book isn't sound unless each label is one word, and no other sign's" {
  var book = book_of(["MILK MORE"])
  book.signs[id_of(book, "MORE")].label =
    each("", " ", "OAT MILK", " MORE", "MORE\u{a0}", "MILK", "milk")
  expect not book.is_sound()
}

// That a new label is one word is checked as the page runs, so nothing typed may fail that check.
const odd_pieces: List<Text> = [
  "A",
  "a",
  "ß",
  "K",
  "\u{212a}",
  "é",
  "\u{301}",
  ".",
  "?",
  " ",
  "\t",
  "\n",
  "\u{85}",
  "\u{a0}",
  "\u{200b}",
  "\u{3000}",
  "\u{feff}",
]

test "odd spaces and letters can be typed into a phrase or a label" {
  typed = each(odd_pieces) + each(odd_pieces) + each(odd_pieces)
  var book = book_of(["K MILK"])
  book.add_cards(book.sheets[0].phrases[0].id, typed)
  expect book.is_sound()
  book = book_of(["K MILK"])
  book.relabel(id_of(book, "MILK"), typed)
  expect book.is_sound()
}

test "a learned label is the same sign when its accent is pasted as a character of its own" {
  var book = book_of(["MAMÁ"], learned: "MAMÁ")
  book.add_cards(book.sheets[0].phrases[0].id, "MAMA\u{301}")
  expect book.signs.size == 1 and first_sheet(book) == "MAMÁ MAMÁ"
}

test "every way to write an accented label means one sign, in a phrase and in the label's field" {
  word = each("MAMÁ", "NIÑO", "ÜBER", "PHỞ", "ЧАЙ", "우유", "ごはん")
  ways = [Text(word), unicode.nfd(word), unicode.lower(word), unicode.nfd(unicode.lower(word))]
  (first, again) = (ways[each(0..4)], ways[each(0..4)])
  book = book_of(["{first} {again} {again}? MAMA"])
  expect first_sheet(book) == "{first} {first} {first} MAMA" and book.signs.size == 2
  expect book.label_problem(id_of(book, "MAMA"), again) == :taken
  expect book.label_problem(id_of(book, first), again) is none
}

test "an older book that has an accent both ways keeps both signs, and each label means its own" {
  var book = book_of(["MAMÁ X"])
  twin = id_of(book, "X")
  book.signs[twin].label = "MAMA\u{301}"
  book.add_cards(book.sheets[0].phrases[0].id, "MAMA\u{301} MAMÁ")
  expect first_sheet(book) == "MAMÁ MAMA\u{301} MAMA\u{301} MAMÁ"
  expect book.is_sound() and book.label_problem(twin, "MAMA\u{301}") is none
}

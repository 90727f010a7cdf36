import random { Rng }
import ./passages { Section }
import ./samples { book_of, labels }

// Each line of the practice sheet, with a * after each reminder box.
fn practiced(book: Book, index: Size) -> List<(Section, Text)> {
  lay_out_both(book, index).practice.lines().map(line => {
    cards = line.tiles.map(tile => {
      book.sign(tile.card.sign).label + if tile.has_reminder { "*" } else { "" }
    })

    (line.setting.section, cards.join(" "))
  })
}

test "an unticked phrase still takes a number, unless it has no cards" {
  var book = book_of(["A,,B,C"], learned: "A B C")
  for at in [1, 2] { book.sheets[0].phrases[at].is_practiced = false }
  expect practiced(book, 0) == [(:phrase(1, "", none), "A"), (:phrase(3, "", none), "C")]
}

test "a reminder in an unticked phrase moves to the sign's next card, in a review phrase too" {
  var book = book_of(["B OLD", "A B C,A A"])
  book.sheets[1].review_phrases = 1
  book.sheets[1].phrases[0].is_practiced = false
  expect practiced(book, 1)
    == [(:phrase(2, "", none), "A* A"), (:phrase(3, "", "Untitled sheet"), "B* OLD*")]
}

test "a line makes room for a reminder that has moved to it" {
  var book = book_of(["A,A B B B B B"], learned: "B")
  expect practiced(book, 0).map(line => line.1) == ["A*", "A B B B B B"]
  book.sheets[0].phrases[0].is_practiced = false
  expect practiced(book, 0).map(line => line.1) == ["A* B B B B", "B"]
}

test "a reused copy of an unticked phrase is ticked, even in the place of an unticked blank" {
  var book = book_of(["A", ""])
  for edit sheet in book.sheets { sheet.phrases[0].is_practiced = false }
  book.reuse_phrase(book.sheets[1].id, book.sheets[0].phrases[0].id)
  expect book.sheets.map(sheet => sheet.phrases.map(phrase => phrase.is_practiced))
    == [[false], [true]]
}

// Few signs, so that phrases share them, and some are the same.
fn random_book(edit rng: Rng) -> Book {
  var book = book_of(["", "", "", ""])
  for index in 0..book.sheets.size {
    book.sheets[index].review_phrases = rng.below(4)
    for _ in 0..rng.below(7) {
      id = book.add_phrase(book.sheets[index].id)
      for _ in 0..rng.below(rng.between(2, 12)) {
        book.add_cards(id, "S{rng.below(4 + 2 * index)}")
      }
    }
  }

  for _, edit sign in book.signs { sign.is_learned = rng.chance(0.5) }
  book
}

fn untick_some(edit rng: Rng, edit sheet: Sheet) {
  for edit phrase in sheet.phrases { phrase.is_practiced = rng.chance(0.5) }
}

fn cards_under_headings(layout: Layout) -> List<(Section, Int)> {
  layout.lines().flat_map(line => line.tiles.map(tile => (line.setting.section, tile.card.id)))
}

test "the practice sheet is the full sheet without its unticked phrases" (seed: u64) {
  var rng = random.new(seed)
  var book = random_book(edit rng)
  for edit sheet in book.sheets { untick_some(edit rng, edit sheet) }
  for index, sheet in book.sheets {
    both = lay_out_both(book, index)
    unticked = sheet.phrases.filter(phrase => not phrase.is_practiced)
    gone = unticked.flat_map(phrase => phrase.cards).map(card => card.id)
    expect cards_under_headings(both.practice)
      == cards_under_headings(both.full).filter(((_, card)) => not gone.has(card))

    var seen = book.learned()
    for tile in both.practice.tiles() {
      expect tile.has_reminder == not seen.has(tile.card.sign)
      seen.add(tile.card.sign)
    }
  }
}

test "a sheet's ticks change nothing but its own practice sheet" (seed: u64) {
  var rng = random.new(seed)
  book = random_book(edit rng)
  changed = rng.below(book.sheets.size)
  var after = copy book
  untick_some(edit rng, edit after.sheets[changed])
  for index in 0..book.sheets.size {
    both = lay_out_both(after, index)
    expect both.full == lay_out(book, index)
    expect index == changed or both.practice == both.full
  }
}

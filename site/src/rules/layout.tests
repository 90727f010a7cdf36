import ./cue { Cue }
import ./phrase { Span }
import ./samples { book_of, labels }
import ./sheet { CardSize }

fn signs_by_line(book: Book, index: Size = 0) -> List<List<Text>> {
  lay_out(book, index).pages.map(page => {
    page.map(line => labels(book, line.tiles.map(tile => tile.card.sign)))
  })
}

expect lay_out(Book.blank(), 0).pages.is_empty()

test "six cards fit across, and a reminder takes the room of two" {
  expect signs_by_line(book_of(["A B C D E F G"], learned: "A B C D E F G"))
    == [["A B C D E F", "G"]]
  expect signs_by_line(book_of(["A B C D E F G"], learned: "A C D E F G")) == [["A B C D E", "F G"]]
}

test "each phrase and the review strip begin a line of their own" {
  book = book_of(["OLD", "A,,B"])
  expect signs_by_line(book, 1) == [["A", "B", "OLD"]]
  sections = lay_out(book, 1).pages[0].map(line => line.setting.section)
  expect sections == [:phrase(1, "", none), :phrase(2, "", none), :strip]
}

test "a cue that's cut by a line break is left open on both sides of it" {
  var book = book_of(["A B C D E"])
  book.sheets[0].phrases[0].stretch_cue(Cue.of(:brows_up), none, Span { first: 1, last: 3 })
  [[top, bottom]] = lay_out(book, 0).pages else panic("expected two lines on one page")
  expect top.bars.map(bar => (bar.span, top.is_open_before(bar), top.is_open_after(bar)))
    == [(Span { first: 1, last: 2 }, false, true)]
  expect bottom.bars.map(bar => (bar.span, bottom.is_open_before(bar), bottom.is_open_after(bar)))
    == [(Span { first: 0, last: 0 }, true, false)]
}

test "a line leaves room for a lane that's empty on it" {
  var book = book_of(["A A A A A A A"], learned: "A")
  bare = lay_out(book, 0).lines()[1].height(book)
  book.sheets[0].phrases[0].stretch_cue(Cue.of(:brows_up), none, Span { first: 0, last: 1 })
  book.sheets[0].phrases[0].stretch_cue(Cue.of(:head_nod), none, Span { first: 1, last: 6 })
  below = lay_out(book, 0).lines()[1]
  expect below.bars.map(bar => bar.lane) == [1] and below.height(book) == bare + 2 * 74
}

test "a phrase moves to the next page whole" {
  book = book_of(["A,B,C,D,E F G H"])
  expect signs_by_line(book) == [["A", "B", "C", "D"], ["E F G", "H"]]
}

test "a phrase that's longer than a page starts where it is" {
  pages = signs_by_line(book_of(["A," + "B ".repeat(80)]))
  expect pages.size == 3 and pages[0][..2] == ["A", "B B B B B"]
}

test "no line is wider than the page" (size: CardSize, lengths: List<u8>, note: u8) {
  var book = book_of([lengths.map(length => "W".repeat(length)).join(" ")])
  book.sheets[0].card_size = size
  for _, edit sign in book.signs { sign.note = "n".repeat(note) }
  for line in lay_out(book, 0).pages.flat_map(page => page) {
    expect line.tiles.sum(tile => line.size_of(tile, book).width() + card_gap) <= line_room
  }
}

type Few = Int where 0 <= it <= 12

test "every line has one phrase's cards, under that phrase's translation" (lengths: List<Few>) {
  var book = book_of([lengths.map(length => "A ".repeat(length)).join(",")])
  for edit phrase in book.sheets[0].phrases { phrase.translation = "{phrase.id}" }
  for line in lay_out(book, 0).pages.flat_map(page => page) {
    :phrase(_, translation, _) = line.setting.section else panic("the first sheet has no strip")
    phrase = book.sheets[0].phrases.first_where(each => each.translation == translation)
    expect line.tiles.all(tile => phrase?.cards.has(tile.card) == true)
    expect line.has_heading() == (phrase?.cards.first() == line.tiles[0].card)
  }
}

test "review phrases have small cards, and are numbered on from the phrases that are printed" {
  var book = book_of(["A,B", "X,,Y,"])
  book.sheets[0].title = "Meals"
  (book.sheets[1].card_size, book.sheets[1].review_phrases) = (:large, 1)
  expect lay_out(book, 1).lines().map(line => (line.setting.section, line.setting.card_size)) == [
    (:phrase(1, "", none), :large),
    (:phrase(2, "", none), :large),
    (:phrase(3, "", "Meals"), :small),
    (:strip, :small),
  ]
}

test "a page leaves room for saying where a review phrase is from" {
  var book = book_of(["A", "A"], learned: "A")
  book.sheets[0].card_size = :small
  book.sheets[1].phrases.clear()
  book.sheets[1].review_phrases = 1
  (title, extra) = each((Text("Meals"), 34), ("W".repeat(80), 3 * 34))
  book.sheets[0].title = title
  expect lay_out(book, 1).lines()[0].height(book)
    == lay_out(book, 0).lines()[0].height(book) + extra
}

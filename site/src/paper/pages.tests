import test_tabs { css }
import unicode
import ../rules/book { Book }
import ../rules/cue { Cue }
import ../rules/phrase { Span }
import ../rules/samples { book_of }
import ../rules/sheet { CardSize }
import ../steps { add_signs, open_blank, open_with, printed, reminded, show }
import ./measuring { expect_pages_fit, printed_cues }

with test_tabs

test "the preview follows what's typed" {
  tab = open_blank()
  expect tab.is_visible(css(".nothing-yet"))
  tab.type("Sheet title", "Snack time")
  add_signs(tab, 1, "MORE MILK MORE")
  tab.type("Translation of phrase 1", "More milk!")
  expect not tab.is_visible(css(".nothing-yet"))
  expect tab.texts(css(".page h2")) == ["Snack time"]
  expect tab.texts(css(".translation")) == ["More milk!"]
  expect printed(tab) == "MORE MILK MORE"
  expect reminded(tab) == "MORE MILK"
}

test "an unfamiliar sign has one reminder, across phrases, pages and the review strip" {
  book = book_of(["OLD KNOWN A", "A B,C A,D,E,F,G,B H A"], learned: "KNOWN C")
  tab = open_with(book)
  expect tab.texts(css(".page-number")) == ["Page 1 of 2", "Page 2 of 2"]
  expect printed(tab) == "A B C A D E F G B H A OLD KNOWN"
  expect reminded(tab) == "A B D E F G H OLD"
  expect tab.texts(css(".strip .gloss")) == ["OLD", "KNOWN"]
  expect tab.texts(css(".count")) == ["1", "2", "3", "4", "5", "6", "7"]
}

test "a bar is drawn over the same signs wherever the line breaks" {
  var book = book_of(["A B C D E F G H I"], learned: "A B C D E F G H I")
  book.sheets[0].phrases[0].stretch_cue(Cue.of(:brows_up), none, Span { first: 2, last: 6 })
  book.sheets[0].phrases[0].stretch_cue(Cue.of(:head_nod), none, Span { first: 6, last: 8 })

  book.sheets[0].card_size = :small
  expect printed_cues(open_with(book))
    == ["Eyebrows raised: C D E F G", "Head nod: G H", "Head nod: I"]
  book.sheets[0].card_size = :medium
  expect printed_cues(open_with(book))
    == ["Eyebrows raised: C D E F", "Eyebrows raised: G", "Head nod: G H I"]
  book.sheets[0].card_size = :large
  tab = open_with(book)
  expect printed_cues(tab)
    == ["Eyebrows raised: C D", "Eyebrows raised: E F G", "Head nod: G H", "Head nod: I"]
  expect tab.texts(css(".open-after")) == ["Eyebrows raised", "Head nod"]
  expect tab.count(css(".open-before")) == 2
}

// Every text is about as long as its field allows.
fn wordy_book(word: Str, size: CardSize) -> Book {
  phrase = "A {word}{word}{word} B C D {word} A B C"
  var book = book_of(["OLD OLDER OLDEST X Y Z", "{phrase},{phrase},B,{phrase},C"], learned: "B C")
  prose = (word + " ").repeat(30)
  for _, edit sign in book.signs {
    sign.note = unicode.first_graphemes(prose, if sign.id % 3 == 0 { 240 } else { 110 })
    sign.meaning = unicode.first_graphemes(prose, 40)
  }

  edit sheet = book.sheets[1]
  sheet.card_size = size
  sheet.title = unicode.first_graphemes(prose, 80)
  for edit each in sheet.phrases {
    each.translation = unicode.first_graphemes(prose, 200)
    each.stretch_cue(Cue { face: :other, words: unicode.first_graphemes(prose, 40) }, none, Span {
      first: 0,
      last: 0,
    })

    each.stretch_cue(Cue.of(:brows_down), none, Span { first: 0, last: 7 })
  }

  book
}

test "however long the words are, nothing runs off a page" {
  set_time_limit(2m)
  for word in ["something", "WOMBWOMB", "ありがとうね"] {
    for size in CardSize.all {
      tab = open_with(wordy_book(word, size))
      expect not tab.overflows_horizontally(css(".layers"))

      // A page that held too much would have grown taller than 278 by 210.
      for page in tab.bounding_boxes(css(".page")) {
        expect page.height <= page.width * 278.0 / 210.0 + 1.0
      }

      tab.close()
    }
  }
}

test "a sign's sketch is on each of its cards, and on no other's" {
  var book = book_of(["A B A"])
  book.change_sign(book.sheets[0].signs()[0], sign => sign.sketch.draw(:pen, [(10, 20), (30, 40)]))
  tab = open_with(book)
  expect tab.count(css(".tile .pen")) == 2
  expect tab.attribute(css(".reminder .pen"), "d") == "M10 20L10 20L30 40"
}

test "pages that are filled to the foot still fit their paper, in both versions" {
  set_time_limit(2m)
  phrases = List.filled_by(30, i => "S{i % 7} " + "A ".repeat(i * 5 % 11))
  var book = book_of(["OLD", phrases.join(",")], learned: "A")
  for _, edit sign in book.signs { sign.meaning = "meaning" }
  for i, edit phrase in book.sheets[1].phrases {
    if i % 2 == 0 {
      phrase.stretch_cue(Cue.of(:brows_down), none, phrase.whole())
    }

    if i % 3 == 0 {
      phrase.stretch_cue(Cue.of(:cheeks_puffed), none, Span { first: 0, last: 0 })
    }
  }

  tab = open_with(book)
  show(tab, "Both")
  for size in CardSize.all {
    tab.type("Cards", size.label)
    expect_pages_fit(tab)
  }
}

test "a phrase that goes on to another page takes its number and translation along" {
  var book = book_of(["A B C D E F G H I"])
  book.sheets[0].card_size = :large
  book.sheets[0].phrases[0].translation = "Time for bed"
  tab = open_with(book)
  expect tab.count(css(".page")) == 2
  expect tab.texts(css(".page h3")) == ["1 Time for bed", "1 Time for bed (continued)"]
  show(tab, "Practice")
  tab.type("Leave gaps for", "Translations")
  expect tab.texts(css(".page h3")) == ["1 gap", "1 (continued)"]
}

test "every card has its phrase's heading above it on its own page, which still fits the paper" {
  set_time_limit(2m)
  var book = book_of(["OLD", "A," + "B ".repeat(90) + ",C"])
  book.sheets[1].card_size = each(CardSize.all)
  words = each(1, 40)
  for edit phrase in book.sheets[1].phrases { phrase.translation = "word ".repeat(words) }
  tab = open_with(book)
  tab.set_printing(true)

  (pages, headings) = (tab.bounding_boxes(css(".printed")), tab.bounding_boxes(css(".page h3")))
  (titles, labels) = (tab.texts(css(".page h3")), tab.texts(css(".gloss")))
  for i, tile in tab.bounding_boxes(css(".tile")) {
    above = headings.find_last_where(heading => heading.y < tile.y) else panic("no heading")
    expect pages.any(page => page.overlaps(tile) and page.overlaps(headings[above]))
    expect titles[above].starts_with(match labels[i] {
      "A" => "1 word"
      "B" => "2 word"
      "C" => "3 word"
      else => "Review"
    })
  }

  expect_pages_fit(tab)
}

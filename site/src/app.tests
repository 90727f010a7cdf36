import test_tabs { css, open_tab, role }
import ./rules/book { Book }
import ./rules/samples { book_of }
import ./steps { open_with, show }

with test_tabs

test "the editor's parts don't overlap when it has to scroll" {
  tab = open_tab("/")
  phrases = tab.bounding_boxes(css(".phrase"))
  expect not phrases.any(phrase => phrase.overlaps(tab.bounding_box("Add a phrase")))
}

test "every screen fits a phone" {
  tab = open_tab("/")
  tab.resize(360, 740)
  show(tab, "Both")
  expect not tab.overflows_horizontally(css("html"))
  show(tab, "Our signs")
  expect not tab.overflows_horizontally(css("html"))
  tab.click("Sketch and describe MILK")
  expect not tab.overflows_horizontally(css("dialog"))
}

test "the page stands up to being used at random" {
  set_time_limit(3m)
  open_tab("/").run_random_steps(80)
}

// Two years of weekly lessons, with a busy sketch for every sign.
fn large_book(phrases: Size) -> Book {
  lessons = List.filled_by(100, week => {
    List.filled_by(phrases, i => "YOU S{week * 5 + i} WANT S{(week * 3 + i) / 2}").join(",")
  })

  var book = book_of(lessons.map(lesson => lesson[..]), learned: "YOU WANT")
  for _, edit sign in book.signs {
    sign.note = "Tap the fingertips of both hands together twice, in front of the chest."
    for line in 0..8 {
      sign.sketch.marks.push(:line(List.filled_by(20, i => (100 + 10 * i, 100 + line * i))))
    }
  }

  book
}

test "a book of 100 sheets and 500 signs can still be typed in" {
  set_time_limit(2m)
  tab = open_with(large_book(5))
  tab.type("Sheet title", "Week one hundred")
  expect tab.texts(css(".page h2"))[0] == "Week one hundred"
  expect tab.count(css(".strip .tile")) == 6
}

test "a book of 100 sheets that each have six phrases and review three can still be typed in" {
  set_time_limit(2m)
  var book = large_book(6)
  for edit sheet in book.sheets { sheet.review_phrases = 3 }
  tab = open_with(book)
  tab.type("Translation of phrase 1", "More, please")
  expect tab.texts(css(".translation"))[0] == "More, please"
  expect tab.count(css(".credit")) == 3 and tab.count(css(".strip .tile")) == 6
  tab.click("Reuse a phrase")
  expect tab.count(role(:menuitem)) == 99 * 6
}

test "a book of 100 sheets that each have an unticked phrase can still be typed in" {
  set_time_limit(2m)
  var book = large_book(6)
  for edit sheet in book.sheets {
    sheet.review_phrases = 3
    sheet.phrases[0].is_practiced = false
  }

  tab = open_with(book)
  show(tab, "Both")
  tab.type("Translation of phrase 2", "More, please")
  expect tab.texts(css(".practice h3"))[0] == "2 More, please"
  expect tab.count(css(".practice .credit")) == 3 and tab.count(css(".practice .strip .tile")) == 6
}

// Whole phrases that come back from earlier sheets, as the family sees them.
import test_tabs { BrowserTab, css, open_tab, role }
import ../rules/cue { Cue }
import ../rules/phrase { Span }
import ../rules/samples { book_of, four_lessons }
import ../steps {
  add_signs, download_backup, headings, open_backup, open_blank, open_sheet, open_with,
  printed_phrases, reminded, restore_backup, review_up_to, saved_book, show, strip,
}
import ./measuring { expect_pages_fit, printed_cues }

with test_tabs

// The page wrote this for the four lessons, before it had review phrases.
const older_backup: Str = embed "../backups/before_review_phrases.json"

test "an older book has no review phrases, until a sheet asks for them" {
  tab = open_blank()
  restore_backup(tab, older_backup)
  expect saved_book(tab) == four_lessons()
  open_sheet(tab, "Bed")
  expect tab.value("Review phrases") == "0" and printed_phrases(tab) == ["YOU WANT BOOK"]
  expect strip(tab) == "MILK EAT FINISH BATH TIME DUCK"

  tab.type("Review phrases", "Up to 2 phrases")
  expect printed_phrases(tab) == ["YOU WANT BOOK", "YOU WANT MILK", "EAT FINISH"]
  expect headings(tab) == [
    "1 Do you want a book?",
    "2 Do you want milk? Review, from Meals",
    "3 All done. Review, from Meals",
  ]
  expect printed_cues(tab) == ["Eyebrows raised: YOU WANT BOOK", "Eyebrows raised: YOU WANT MILK"]
  expect reminded(tab) == "YOU WANT BOOK MILK EAT FINISH BATH TIME DUCK WHERE"
  expect tab.texts(css(".line:nth-of-type(2) .reminder .gloss")) == ["MILK"]
  expect strip(tab) == "BATH TIME DUCK WHERE"

  tab.click("Undo")
  expect saved_book(tab) == four_lessons()
}

test "review phrases take this sheet's gaps, and always say where they're from" {
  var book = four_lessons()
  for _, edit sign in book.signs { sign.is_learned = true }
  tab = open_with(book)
  review_up_to(tab, "Bed", 2)
  show(tab, "Practice")
  expect printed_phrases(tab)[1..] == ["gap WANT gap", "gap FINISH"]
  expect tab.count(css(".empty-card")) == 5

  open_sheet(tab, "Meals")
  tab.click("Leave a gap for WANT")
  open_sheet(tab, "Bed")
  expect printed_phrases(tab)[1..] == ["gap WANT gap", "gap FINISH"]
  tab.click("Leave a gap for MILK")
  tab.reload()
  show(tab, "Practice")
  expect printed_phrases(tab) == ["gap WANT gap", "gap WANT MILK", "gap FINISH"]
  open_sheet(tab, "Meals")
  expect printed_phrases(tab) == ["gap gap gap", "gap FINISH"]

  open_sheet(tab, "Bed")
  tab.type("Leave gaps for", "Facial cues")
  expect printed_cues(tab) == ["gap: YOU WANT BOOK", "gap: YOU WANT MILK"]
  tab.type("Leave gaps for", "Translations")
  expect headings(tab) == ["1 gap", "2 gap Review, from Meals", "3 gap Review, from Meals"]
}

test "editing, moving or deleting an earlier sheet shows at once" {
  tab = open_with(four_lessons())
  review_up_to(tab, "Bed", 2)
  open_sheet(tab, "Meals")
  add_signs(tab, 2, "PLEASE")
  open_sheet(tab, "Bed")
  expect printed_phrases(tab)[1..] == ["YOU WANT MILK", "EAT FINISH PLEASE"]

  tab.focus("Move Meals")
  for key in ["space", "right", "right", "right", "space"] { tab.press(key) }
  expect tab.texts(css(".sheet-name")) == ["Bath", "Bed", "Park", "Meals"]
  expect printed_phrases(tab)[1..] == ["BATH TIME", "DUCK WHERE"] and tab.count(css(".strip")) == 0

  tab.click("Undo")
  expect printed_phrases(tab)[1..] == ["YOU WANT MILK", "EAT FINISH PLEASE"]
  open_sheet(tab, "Meals")
  tab.click("Delete this sheet")
  open_sheet(tab, "Bed")
  expect printed_phrases(tab)[1..] == ["BATH TIME", "DUCK WHERE"]
}

test "later sheets go on taking turns, and a new one starts with the last one's setting" {
  tab = open_with(four_lessons())
  review_up_to(tab, "Bed", 2)
  review_up_to(tab, "Park", 3)
  expect printed_phrases(tab) == ["GO PLAY", "BATH TIME", "DUCK WHERE", "YOU WANT MILK"]
  expect printed_cues(tab) == ["Eyebrows lowered: WHERE", "Eyebrows raised: YOU WANT MILK"]
  expect strip(tab) == "EAT FINISH BOOK"

  // It's the last sheet that counts, and not the one that's open.
  open_sheet(tab, "Bed")
  tab.click("New sheet")
  expect tab.value("Review phrases") == "3"
  expect printed_phrases(tab) == ["EAT FINISH", "YOU WANT BOOK", "BATH TIME"]
  expect tab.texts(css(".count")) == ["1", "2", "3"] and strip(tab) == "DUCK WHERE MILK GO PLAY"
}

test "the example and a new book review no phrases" {
  tab = open_tab("/")
  for sheet in ["Story time", "Snack time"] {
    open_sheet(tab, sheet)
    expect tab.value("Review phrases") == "0"
  }

  tab.click("Start our own book")
  expect tab.value("Review phrases") == "0" and tab.value("Review of phrase 1") == "in_turn"
}

fn expect_eating_first_and_no_bath(tab: BrowserTab) {
  open_sheet(tab, "Bed")
  expect printed_phrases(tab)[1..] == ["EAT FINISH", "YOU WANT MILK"]
  open_sheet(tab, "Park")
  expect printed_phrases(tab)[1..] == ["EAT FINISH", "DUCK WHERE", "YOU WANT MILK"]
  expect strip(tab) == "BATH TIME BOOK"
}

test "a phrase can go first or never, which a reload and a backup both keep" {
  tab = open_with(four_lessons())
  review_up_to(tab, "Bed", 2)
  review_up_to(tab, "Park", 3)
  open_sheet(tab, "Meals")
  tab.type("Review of phrase 2", "First")
  open_sheet(tab, "Bath")
  tab.type("Review of phrase 1", "First")
  tab.type("Review of phrase 1", "Never")
  tab.click("Undo")
  expect tab.value("Review of phrase 1") == "first"
  tab.click("Redo")
  expect_eating_first_and_no_bath(tab)
  tab.reload()
  expect_eating_first_and_no_bath(tab)

  backup = download_backup(tab)
  phone = open_tab("/", browser: "phone")
  restore_backup(phone, backup)
  expect_eating_first_and_no_bath(phone)
}

test "a backup that asks for more review phrases than the menu has is refused" {
  (count, is_opened) = each(("3", true), ("4", false), ("-1", false))
  tab = open_blank()
  edited = older_backup.replace(`"review_size":6`, `"review_size":6,"review_phrases":` + count)
  open_backup(tab, edited)
  expect tab.is_visible("Replace our book") == is_opened
}

test "a long review phrase keeps its cue and its heading from page to page, and fits the paper" {
  set_time_limit(2m)
  word = each("W", "go on ")
  (title, translation) = (word.repeat(80)[..79] + "x", word.repeat(200)[..199] + "x")
  var book = book_of(["GO ".repeat(90), "BED"], learned: "GO")
  book.sheets[0].title = title
  book.sheets[0].phrases[0].translation = translation
  book.sheets[0].phrases[0].stretch_cue(Cue.of(:head_nod), none, Span { first: 4, last: 84 })
  tab = open_with(book)
  tab.type("Review phrases", "Up to 1 phrase")
  tab.set_printing(true)
  expect tab.texts(css(".gloss")) == ["BED"] + List.filled(90, Text("GO"))

  // Eight small cards fit across, so the bar begins in the middle of a line and ends in another's.
  expect printed_cues(tab)
    == ([4] + List.filled(9, 8) + [5]).map(count => "Head nod:" + " GO".repeat(count))
  (bars, tiles) = (tab.bounding_boxes(css(".page .bar")), tab.bounding_boxes(css(".tile")))
  expect (bars[0].x - tiles[5].x).abs() < 1.0 and (bars[10].x - tiles[81].x).abs() < 1.0

  page_count = tab.count(css(".page"))
  again = "2 {translation} (continued) Review, from {title}"
  expect page_count > 1
  expect headings(tab)
    == ["1", "2 {translation} Review, from {title}"] + List.filled(page_count - 1, again)
  expect not tab.overflows_horizontally(css(".printed"))
  expect_pages_fit(tab)
}

test "pages that review phrases fill to the foot still fit their paper, in both versions" {
  set_time_limit(2m)
  var book = book_of(["A ".repeat(37) + "," + "B ".repeat(61) + ",C D", "X"], learned: "A B")
  book.sheets[0].title = each("Meals", "W".repeat(80), "ありがとうね ".repeat(11))
  for i, edit phrase in book.sheets[0].phrases { phrase.translation = "word ".repeat(i * 20) }
  book.sheets[1].review_phrases = 3
  book.sheets[1].gaps.pattern = :translations
  tab = open_with(book)
  show(tab, "Both")
  for size in ["Small", "Medium", "Large"] {
    tab.type("Cards", size)
    expect_pages_fit(tab)
  }
}

test "a gap that was chosen in a review phrase doesn't pass to a later copy of it" {
  var book = book_of(["EAT FINISH", "GO", "SLEEP"], learned: "EAT FINISH GO SLEEP")
  for i, title in ["Meals", "Bath", "Bed"] { book.sheets[i].title = title }
  (book.sheets[2].strip_size, book.sheets[2].review_phrases) = (0, 1)
  tab = open_with(book)
  show(tab, "Practice")
  tab.click("Leave a gap for FINISH")
  expect printed_phrases(tab) == ["gap", "gap gap"]

  open_sheet(tab, "Bath")
  tab.click("Reuse a phrase")
  tab.click(role(:menuitem, "EAT FINISH"))
  review_up_to(tab, "Bed", 2)
  expect printed_phrases(tab) == ["gap", "gap", "gap FINISH"] and strip(tab) == ""
  expect headings(tab) == ["1", "2 Review, from Bath", "3 Review, from Bath"]
  show(tab, "Full sheet")
  expect printed_phrases(tab) == ["SLEEP", "GO", "EAT FINISH"]
}

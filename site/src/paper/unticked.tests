// Phrases that are unticked, and so left off the practice sheet, as the family sees them.
import test_tabs { BrowserTab, css, open_tab, role }
import ../rules/book { Book }
import ../rules/samples { book_of, four_lessons }
import ../steps {
  download_backup, headings, open_blank, open_sheet, open_with, printed, printed_phrases, reminded,
  restore_backup, review_up_to, saved_book, show, strip,
}
import ./measuring { printed_cues }

with test_tabs

// The page wrote this for `learned_lessons`, before a phrase could be left off.
const older_backup: Str = embed "../backups/before_ticks.json"

const all_left_off =
  "Every phrase is left off the practice sheet. Tick “On the practice sheet” to bring one back."

fn learned_lessons() -> Book {
  var book = four_lessons()
  for _, edit sign in book.signs { sign.is_learned = true }
  book
}

fn box_of(phrase: Int) -> Text { "On the practice sheet: phrase {phrase}" }

fn ticks(tab: BrowserTab) -> List<Bool> {
  List.filled_by(tab.count(css(".phrase")), at => tab.is_checked(box_of(at + 1)))
}

fn untick(tab: BrowserTab, sheet: Str, phrases: [Int]) {
  open_sheet(tab, sheet)
  for phrase in phrases { tab.click(box_of(phrase)) }
}

test "an older book's phrases are all ticked, and unticking one moves the next up" {
  tab = open_blank()
  restore_backup(tab, older_backup)
  expect saved_book(tab) == learned_lessons()
  for (sheet, count) in [("Park", 1), ("Bed", 1), ("Bath", 2), ("Meals", 2)] {
    open_sheet(tab, sheet)
    expect ticks(tab) == List.filled(count, true)
  }

  show(tab, "Practice")
  top = tab.bounding_boxes(css(".line"))[0].y
  tab.click(box_of(1))
  expect headings(tab) == ["2 All done."] and printed(tab) == "gap FINISH"
  expect tab.bounding_box(css(".line")).y == top and printed_cues(tab).is_empty()
  show(tab, "Full sheet")
  expect printed_phrases(tab) == ["YOU WANT MILK", "EAT FINISH"]

  show(tab, "Practice")
  tab.click("Undo")
  expect headings(tab) == ["1 Do you want milk?", "2 All done."] and ticks(tab) == [true, true]
}

test "each tick or untick is one step to undo" {
  tab = open_with(learned_lessons())
  untick(tab, "Meals", [1, 2, 2])
  for before in [[false, false], [false, true], [true, true]] {
    tab.press("control+z")
    expect ticks(tab) == before
  }

  expect tab.is_disabled("Undo")
  tab.click("Redo")
  expect ticks(tab) == [false, true]
}

test "a reload and a backup keep a phrase unticked, and keep the gaps that were chosen in it" {
  tab = open_with(learned_lessons())
  open_sheet(tab, "Meals")
  show(tab, "Practice")
  tab.click("Leave a gap for WANT")
  tab.click(box_of(1))
  tab.reload()
  expect ticks(tab) == [false, true]

  backup = download_backup(tab)
  phone = open_tab("/", browser: "phone")
  restore_backup(phone, backup)
  open_sheet(phone, "Meals")
  show(phone, "Practice")
  expect ticks(phone) == [false, true] and printed_phrases(phone) == ["gap FINISH"]
  phone.click(box_of(1))
  expect printed_phrases(phone) == ["gap gap gap", "gap FINISH"]
  expect printed_cues(phone) == ["Eyebrows raised: gap gap gap"]
}

test "with every phrase left off, only the full sheet prints" {
  tab = open_with(learned_lessons())
  untick(tab, "Meals", [1, 2])
  expect tab.is_enabled("Print 1 page") and not tab.is_visible(all_left_off)
  show(tab, "Practice")
  expect tab.count(css(".page")) == 0 and tab.is_disabled("Print")
  expect tab.texts(css(".door")) == [all_left_off]

  show(tab, "Both")
  expect tab.is_enabled("Print 1 page") and tab.is_visible(all_left_off)
  tab.set_printing(true)
  expect tab.count(css(".page")) == 1 and tab.count(css(".practice")) == 0
  expect printed(tab) == "YOU WANT MILK EAT FINISH" and not tab.is_visible(all_left_off)
}

test "a sheet with no signs asks for one, whatever is ticked" {
  tab = open_blank()
  show(tab, "Practice")
  tab.click(box_of(1))
  expect tab.texts(css(".door")) == ["Your sheet will appear here once a phrase has a sign in it."]
}

test "a practice sheet may be just its strip, and no strip changes" {
  tab = open_with(learned_lessons())
  untick(tab, "Bed", [1])
  expect strip(tab) == "MILK EAT FINISH BATH TIME DUCK"
  show(tab, "Practice")
  expect printed(tab) == "MILK EAT FINISH BATH TIME DUCK" and strip(tab) == printed(tab)
  expect headings(tab).is_empty() and not tab.is_visible(all_left_off)
  open_sheet(tab, "Park")
  expect strip(tab) == "WHERE MILK EAT FINISH BATH TIME"
}

test "an unticked phrase comes back for review, and is on the practice sheet there" {
  tab = open_with(learned_lessons())
  untick(tab, "Meals", [1, 2])
  untick(tab, "Bed", [1])
  review_up_to(tab, "Bed", 2)
  show(tab, "Practice")
  expect headings(tab)
    == ["2 Do you want milk? Review, from Meals", "3 All done. Review, from Meals"]
  expect printed_phrases(tab) == ["gap WANT gap", "gap FINISH"]
  expect printed_cues(tab) == ["Eyebrows raised: gap WANT gap"]
  expect strip(tab) == "BATH TIME DUCK WHERE"
}

test "a reused copy of an unticked phrase is ticked" {
  tab = open_with(learned_lessons())
  untick(tab, "Bath", [2])
  open_sheet(tab, "Park")
  tab.click("Reuse a phrase")
  tab.click(role(:menuitem, "DUCK WHERE Where's the duck?"))
  show(tab, "Practice")
  expect ticks(tab) == [true, true] and headings(tab) == ["1 Let's play.", "2 Where's the duck?"]
  expect printed_cues(tab) == ["Eyebrows lowered: WHERE"]
  open_sheet(tab, "Bath")
  expect ticks(tab) == [true, false]
}

test "the practice sheet takes only the pages that it needs" {
  tab = open_with(book_of(["GO,GO,GO,GO,GO,GO,GO,GO"], learned: "GO"))
  show(tab, "Both")
  expect tab.is_enabled("Print 4 pages")
  for phrase in 2..=7 { tab.click(box_of(phrase)) }
  expect tab.is_enabled("Print 3 pages") and tab.texts(css(".practice .count")) == ["1", "8"]
  expect tab.texts(css(".page-number")) == ["Page 1 of 2", "Page 2 of 2", "Page 1 of 1"]
  show(tab, "Practice")
  expect tab.is_enabled("Print 1 page")
  show(tab, "Full sheet")
  expect tab.is_enabled("Print 2 pages")
}

test "an unfamiliar sign keeps its reminder when its first phrase is left off" {
  tab = open_with(book_of(["MILK PLEASE,MORE MILK,MILK"], learned: "MORE"))
  tab.click(box_of(1))
  expect reminded(tab) == "MILK PLEASE"
  show(tab, "Practice")
  expect printed_phrases(tab) == ["gap MILK", "gap"] and reminded(tab) == "MILK"
}

test "the preview only asks for a note for a box that's on the practice sheet" {
  tab = open_with(book_of(["NEW,OLD,NEW"], learned: "OLD"))
  show(tab, "Practice")
  tab.click(box_of(1))
  expect printed(tab) == "gap NEW" and tab.count(css(".kept-labels")) == 1
  tab.click(box_of(3))
  expect printed(tab) == "gap" and tab.count(css(".kept-labels")) == 0
}

test "two tabs see each other's ticks" {
  tab = open_with(book_of(["A,B,C"]))
  other = open_tab("/")
  tab.click(box_of(1))
  other.click(box_of(3))
  expect ticks(tab) == [false, true, false] and ticks(other) == ticks(tab)
}

import test_tabs { BrowserTab, css, role }
import ../rules/gaps { Gaps, Pattern }
import ../rules/samples { book_of }
import ../steps {
  add_signs, open_blank, open_with, printed, printed_phrases, reminded, saved_book, show,
}

with test_tabs

const why_labels_stay = "A reminder box keeps its label while it has nothing else to show, so add a sketch or a note to make it a gap."

const why_strip_stays = "A learned sign in the review strip keeps its label while it has nothing drawn, and a sketch would let it be a gap."

fn practicing(labels: Str) -> BrowserTab {
  tab = open_blank()
  add_signs(tab, 1, labels)
  show(tab, "Practice")
  tab
}

fn write_note(tab: BrowserTab, label: Str, note: Str) {
  tab.click("Sketch and describe {label}")
  tab.type("Reminder of how to sign it", note)
  tab.click("Done")
}

// This goes by where the card is, so it presses whatever lies over it.
fn press_card(tab: BrowserTab, column: Int, line: Str = ".line") {
  tab.point_at(css("{line} .slot:nth-child({column})"), 20.0, 20.0)
  tab.pointer_down()
  tab.pointer_up()
}

fn stroke(tab: BrowserTab) {
  tab.point_at(css(".surface"), 40.0, 80.0)
  tab.pointer_down()
  tab.point_at(css(".surface"), 200.0, 120.0)
  tab.pointer_up()
}

test "boxes with no sketch or note keep their labels, and only the practice preview says why" {
  tab = practicing("BATH TIME NOW")
  expect reminded(tab) == "BATH TIME NOW"
  expect tab.is_visible(why_labels_stay)
  show(tab, "Full sheet")
  expect not tab.is_visible(why_labels_stay)
  show(tab, "Both")
  expect tab.is_visible(why_labels_stay)
  tab.set_printing(true)
  expect reminded(tab) == "BATH TIME NOW BATH TIME NOW"
  expect not tab.is_visible(why_labels_stay)
}

test "a note or a line lets a label be a gap, but a meaning or an outline doesn't" {
  tab = practicing("BATH TIME NOW")
  tab.click("Sketch and describe BATH")
  tab.type("Meaning, to print under the card", "bath")
  tab.click("Body")
  tab.click("Done")
  write_note(tab, "NOW", "Drop both hands")
  expect reminded(tab) == "BATH TIME gap"
  expect tab.count(css(".reminder .backdrop")) == 1
  expect tab.texts(css(".meaning")) == ["bath"] and tab.texts(css(".help p")) == ["Drop both hands"]
  expect tab.is_visible(why_labels_stay)

  tab.click("Sketch and describe BATH")
  stroke(tab)
  tab.click("Done")
  expect reminded(tab) == "gap TIME gap"
  expect not tab.is_visible(why_labels_stay)
}

test "pressing a box that needs its label changes nothing, and a later card is still a gap" {
  tab = practicing("BED TIME BED")
  tab.type("Leave gaps for", "Every sign")

  // A reload forgets what there was to undo.
  tab.reload()
  show(tab, "Practice")
  expect printed(tab) == "BED TIME gap" and reminded(tab) == "BED TIME"
  expect tab.count(css(".empty-card")) == 1
  press_card(tab, 1)
  expect printed(tab) == "BED TIME gap" and tab.is_disabled("Undo")
  press_card(tab, 3)
  expect printed(tab) == "BED TIME BED" and tab.is_enabled("Undo")
}

test "a box in the strip that was blanked by hand has its label back while its note is only spaces" {
  tab = practicing("NOW")
  write_note(tab, "NOW", "Drop both hands")
  tab.click("New sheet")
  add_signs(tab, 1, "BED")
  tab.click("Leave a gap for NOW")
  expect reminded(tab) == "BED gap"

  for (note, boxes) in [("  ", "BED NOW"), ("Drop both hands", "BED gap")] {
    show(tab, "Our signs")
    write_note(tab, "NOW", note)
    show(tab, "Sheets")
    expect reminded(tab) == boxes
  }
}

// There's a sign for each thing that a family can have entered. The first two give no help.
test "under any gaps, each box shows its label, a drawing or a note" {
  set_time_limit(2m)
  var book = book_of(["BARE OUTLINED NOTED DRAWN", ""])
  for _, edit sign in book.signs {
    sign.meaning = "meaning"
    if sign.label == "OUTLINED" { (sign.sketch.backdrop, sign.note) = (:face, " \n\u{a0}") }
    if sign.label == "NOTED" { sign.note = "Tap twice" }
    if sign.label == "DRAWN" { sign.sketch.draw(:pen, [(1, 1)]) }
  }

  // The first sheet has them in a phrase, and the second in its review strip.
  by_hand = each(
    Map<Int, Bool>(),
    Map.of(book.sheets[0].cards().map(card => card.id) + book.signs.keys(), id => (id, true)),
  )
  pattern = each(Pattern.all)
  for i, edit sheet in book.sheets {
    sheet.title = "Week {i}"
    sheet.gaps = Gaps { pattern, chosen: by_hand }
  }

  tab = open_with(book)
  show(tab, "Practice")
  for sheet in book.sheets {
    tab.click(role(:button, sheet.title))
    boxes = tab.texts(css(".reminder .gloss"))
    expect boxes.size == 4 and boxes[..2] == ["BARE", "OUTLINED"]
    expect tab.texts(css(".reminder .help p")) == ["Tap twice"]
    expect tab.count(css(".reminder .pen")) == 1
    if not by_hand.is_empty() { expect boxes[2..] == ["gap", "gap"] }
  }
}

// MILK is in the review strip, and has everything but a drawing.
fn milk_in_strip() -> BrowserTab {
  var book = book_of(["MILK", "BED"], learned: "MILK")
  edit milk = book.signs[book.sheets[0].signs()[0]]
  (milk.meaning, milk.note, milk.sketch.backdrop) = ("milk", "Squeeze a fist", :body)
  book.sheets[1].gaps.pattern = :cues
  tab = open_with(book)
  show(tab, "Practice")
  tab
}

fn sketch_milk(tab: BrowserTab, tool: Str) {
  show(tab, "Our signs")
  tab.click("Sketch and describe MILK")
  tab.click(tool)
  stroke(tab)
  tab.click("Done")
  show(tab, "Sheets")
}

test "a learned card in the strip with nothing drawn can't be blanked, and only the preview says why" {
  tab = milk_in_strip()
  press_card(tab, 1, line: ".strip")
  expect printed(tab) == "BED MILK" and tab.texts(css(".strip .meaning")) == ["milk"]
  expect tab.is_disabled("Undo") and tab.is_visible(why_strip_stays)
  show(tab, "Full sheet")
  expect not tab.is_visible(why_strip_stays)
  show(tab, "Both")
  expect tab.is_visible(why_strip_stays)
  tab.set_printing(true)
  expect printed(tab) == "BED MILK BED MILK" and not tab.is_visible(why_strip_stays)
}

test "a line lets a learned card in the strip be a gap, and erasing it brings the label back" {
  tab = milk_in_strip()
  sketch_milk(tab, "Pen")
  expect not tab.is_visible(why_strip_stays)
  press_card(tab, 1, line: ".strip")
  expect printed(tab) == "BED gap" and tab.count(css(".strip .pen")) == 1
  expect tab.count(css(".meaning")) == 0

  sketch_milk(tab, "Eraser")
  expect printed(tab) == "BED MILK" and tab.texts(css(".strip .meaning")) == ["milk"]
  expect tab.is_visible(why_strip_stays) and not tab.is_visible(why_labels_stay)
  before = saved_book(tab)
  press_card(tab, 1, line: ".strip")
  expect saved_book(tab) == before
}

test "under any gaps, each card in the strip shows its label, a drawing or a note" {
  set_time_limit(2m)
  var book =
    book_of(["new-bare new-noted new-drawn BARE NOTED DRAWN", ""], learned: "BARE NOTED DRAWN")
  for _, edit sign in book.signs {
    (sign.meaning, sign.sketch.backdrop) = ("meaning", :body)
    if sign.label.upper_ascii().ends_with("NOTED") { sign.note = "Tap twice" }
    if sign.label.upper_ascii().ends_with("DRAWN") { sign.sketch.draw(:pen, [(1, 1)]) }
  }

  (pattern, is_by_hand) = (each(Pattern.all), each(false, true))
  chosen = if is_by_hand { Map.of(book.signs.keys(), id => (id, true)) } else { Map<Int, Bool>() }
  book.sheets[1].gaps = Gaps { pattern, chosen }
  tab = open_with(book)
  show(tab, "Practice")
  expect printed(tab) == match (is_by_hand, pattern) {
    (true, _) => "new-bare gap gap BARE NOTED gap"
    (_, :every_sign) => "new-bare new-noted gap BARE NOTED gap"
    (_, :every_other) => "new-bare new-noted gap BARE NOTED DRAWN"
    (_, :learned) => "new-bare new-noted new-drawn BARE NOTED gap"
    else => "new-bare new-noted new-drawn BARE NOTED DRAWN"
  }

  labeled = tab.texts(css(".gloss")).count(label => label != "gap")
  expect tab.count(css(".meaning")) == if pattern == :translations { 0 } else { labeled }
  expect tab.count(css(".strip .pen")) == 2 and tab.texts(css(".help p")) == ["Tap twice"]
  expect tab.count(css(".gap-switch")) == 3 and tab.is_visible(why_strip_stays)
}

test "a note of more than 120 characters gets a wider box" {
  set_time_limit(2m)
  tab = open_with(book_of(["YOU WANT MILK"]))
  write_note(tab, "YOU", "tap ".repeat(29) + "chin")
  expect printed_phrases(tab) == ["YOU WANT MILK"]
  narrow = tab.bounding_boxes(css(".reminder"))[0].width
  write_note(tab, "YOU", "tap ".repeat(29) + "chin.")
  expect printed_phrases(tab) == ["YOU WANT", "MILK"]
  expect tab.bounding_boxes(css(".reminder"))[0].width > narrow
}

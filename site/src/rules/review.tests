import ./samples { book_of, labels }

// The strip of each sheet in turn, with room for two signs.
fn strips(lessons: [Str], learned: Str = "") -> List<Text> {
  book = book_of(lessons, learned: learned)
  sheets = book.sheets.map(sheet => Sheet { ..sheet, review_size: 2 })
  List.filled_by(sheets.size, i => labels(book, review_for(sheets[i], sheets[..i], book.learned())))
}

test "a strip has signs from earlier sheets, but none of its own sheet's" {
  expect strips(["A B A", "B C", "A B C"]) == ["", "A", ""]
}

test "strips take turns through the old signs" {
  expect strips(["A B C D E", "X", "X", "X", "X"]) == ["", "A B", "C D", "E A", "B C"]
}

test "signs that aren't learned come first" {
  expect strips(["A B C", "X"], learned: "A B") == ["", "C A"]
}

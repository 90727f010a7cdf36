// A blank bar has only its lane to say which cue it is, so lanes are measured here from the paper.
import test_tabs { BrowserTab, css }
import ../rules/cue { Cue, Face }
import ../rules/phrase { Phrase, Span }
import ../rules/samples { book_of }
import ../steps { open_sheet, open_with, printed_phrases, review_up_to, show }
import ./measuring { bars_on, expect_pages_fit, printed_cues }

with test_tabs

const today = "TODAY YOU WANT GO PARK PLAY"

fn cover(edit phrase: Phrase, face: Face, first: Size, last: Size) {
  phrase.stretch_cue(Cue.of(face), none, Span { first, last })
}

// The labels that a reader finds under each lane of bars, from the lowest lane up.
fn read_lanes(tab: BrowserTab) -> List<Text> {
  var found = List<Text>()
  lanes = bars_on(tab).map(bar => bar.lane)
  for i, bar in printed_cues(tab) {
    while found.size <= lanes[i] { found.push("") }
    found[lanes[i]].add(bar.cut(':').1 else "")
  }

  found.map(labels => Text(labels.trim()))
}

fn blank_the_cues(tab: BrowserTab) {
  show(tab, "Practice")
  tab.type("Leave gaps for", "Facial cues")
  expect tab.texts(css(".page .bar")).all(words => words == "gap")
}

test "two cues that a line break cuts don't swap lanes, on either version or in review" {
  var book = book_of([today, ""])
  (book.sheets[0].title, book.sheets[1].title) = ("Park", "Later")
  cover(edit book.sheets[0].phrases[0], :head_nod, 2, 5)
  cover(edit book.sheets[0].phrases[0], :brows_up, 0, 3)
  tab = open_with(book)
  if each(false, true) { review_up_to(tab, "Later", 1) } else { open_sheet(tab, "Park") }
  expect printed_phrases(tab) == ["TODAY YOU WANT", "GO PARK PLAY"]
  expect read_lanes(tab) == ["TODAY YOU WANT GO", "WANT GO PARK PLAY"]
  blank_the_cues(tab)
  expect read_lanes(tab) == ["TODAY YOU WANT GO", "WANT GO PARK PLAY"]
}

test "a cue keeps its lane over eight lines and a page break, and the pages fit their paper" {
  labels = List.filled_by(24, i => "S{i + 1}")
  var book = book_of([labels.join(" ")])
  cover(edit book.sheets[0].phrases[0], :head_nod, 2, 23)
  cover(edit book.sheets[0].phrases[0], :brows_up, 0, 21)
  tab = open_with(book)
  expect printed_phrases(tab).size == 8 and tab.is_enabled("Print 2 pages")
  expect read_lanes(tab) == [labels[..22].join(" "), labels[2..].join(" ")]
  expect tab.count(css(".printed")) == 2
  expect_pages_fit(tab)
}

test "a cue keeps its lane even if that leaves an empty one beneath it" {
  var book = book_of([today])
  cover(edit book.sheets[0].phrases[0], :brows_up, 0, 1)
  cover(edit book.sheets[0].phrases[0], :head_nod, 1, 4)
  tab = open_with(book)
  expect read_lanes(tab) == ["TODAY YOU", "YOU WANT GO PARK"]
  blank_the_cues(tab)
  expect read_lanes(tab) == ["TODAY YOU", "YOU WANT GO PARK"]
}

test "a cue that starts after the break is stacked as it is over the whole phrase" {
  var book = book_of([today])
  cover(edit book.sheets[0].phrases[0], :brows_up, 0, 1)
  cover(edit book.sheets[0].phrases[0], :head_nod, 1, 4)
  cover(edit book.sheets[0].phrases[0], :smile, 4, 5)
  tab = open_with(book)
  expect printed_phrases(tab) == ["TODAY YOU WANT", "GO PARK PLAY"]
  expect printed_cues(tab) == [
    "Eyebrows raised: TODAY YOU",
    "Head nod: YOU WANT",
    "Head nod: GO PARK",
    "Big smile: PARK PLAY",
  ]
  expect bars_on(tab).map(bar => bar.lane) == [0, 1, 1, 2]
}

import test_tabs { BrowserTab, css }
import ../rules/samples { book_of }
import ../steps { add_cue, open_with, printed_cues, saved_book }

with test_tabs

fn add_in_words(tab: BrowserTab, phrase: Int, words: Str) {
  add_cue(tab, phrase, "In your teacher's words…")
  tab.type("What does the face or body do?", words)
  tab.press("enter")
}

test "the teacher's words mean a cue that has them already" {
  tab = open_with(book_of(["YOU WANT MILK,EAT"]))
  add_in_words(tab, 1, "head NOD")
  expect printed_cues(tab) == ["Head nod: YOU WANT MILK"]
  expect tab.attribute(css(".page .bar"), "data-face") == "head_nod"
  for _ in 0..2 { tab.press_in("Start of Head nod", "right") }
  before = saved_book(tab)
  add_in_words(tab, 1, "Head nod")
  expect printed_cues(tab) == ["Head nod: MILK"] and saved_book(tab) == before

  add_in_words(tab, 1, "Lean forward")
  add_in_words(tab, 2, "lean forward")
  expect printed_cues(tab).sorted()
    == ["Head nod: MILK", "Lean forward: EAT", "Lean forward: YOU WANT MILK"]
}

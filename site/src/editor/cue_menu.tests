import random
import test_tabs { BrowserTab, css, role }
import ../paper/measuring { printed_cues }
import ../rules/book { Book }
import ../rules/cue { Cue }
import ../rules/samples { book_of }
import ../steps { add_cue, open_with, saved_book }

with test_tabs

fn add_in_words(tab: BrowserTab, phrase: Int, words: Str) {
  add_cue(tab, phrase, "In your teacher's words…")
  tab.type("What does the face or body do?", words)
  tab.press("enter")
}

test "the teacher's words mean a cue that has them already" {
  tab = open_with(book_of(["YOU WANT MILK,EAT"]))
  add_in_words(tab, 1, "head NOD")
  expect printed_cues(tab) == ["Head nod: YOU WANT MILK"]
  expect tab.attribute(css(".page .bar"), "data-face") == "head_nod"
  for _ in 0..2 { tab.press_in("Start of Head nod", "right") }
  before = saved_book(tab)
  add_in_words(tab, 1, "Head nod")
  expect printed_cues(tab) == ["Head nod: MILK"] and saved_book(tab) == before

  add_in_words(tab, 1, "Lean forward")
  add_in_words(tab, 2, "lean forward")
  expect printed_cues(tab).sorted()
    == ["Head nod: MILK", "Lean forward: EAT", "Lean forward: YOU WANT MILK"]
}

fn own(words: Str) -> Cue { Cue { face: :other, words } }

// Each row is the ways to write one cue.
const wordings: List<List<Text>> = [
  ["Head nod", "head nod", "HEAD  NOD", "Head\u{a0}n\u{ad}od \u{200b}"],
  ["Big smile", "big SMILE", "Big\u{200e} smi\u{feff}le"],
  ["Don’t blink", "don't blink", "DON‘T BLINK"],
  ["Mouth ma-MÁ", "mouth ma\u{2011}ma\u{301}", "MOUTH MA\u{2010}MÁ"],
  ["Headnod", "headnod"],
  ["Head nod?", "head nod?"],
]

// The page could once save these. The second sheet is the open one.
fn older_book() -> Book {
  var book = book_of(["OLD", "A,B,C"])
  book.sheets[0].phrases[0].cards[0].cues = [own("big SMILE"), own("Don’t blink")]
  book.sheets[1].phrases[0].cards[0].cues = [own("head nod"), own("don't blink")]
  book
}

// A run takes some seconds, so the seeds are listed and not generated.
test "typed words add the one cue that they mean, unless the phrase has it, and nothing else changes" {
  set_time_limit(3m)
  var rng = random.new(each(0..3))
  var book = older_book()
  tab = open_with(book)
  var meant: List<Cue?> = [Cue.of(:head_nod), Cue.of(:smile), own("Don’t blink"), none, none, none]
  for _ in 0..20 {
    (phrase, row) = (rng.below(3), rng.below(wordings.size))
    typed = wordings[row][rng.below(wordings[row].size)]
    add_in_words(tab, phrase + 1, typed)

    cue = meant[row] else own(typed)
    meant[row] = cue
    edit cues = book.sheets[1].phrases[phrase].cards[0].cues
    if not cues.any(other => wordings[row].has(other.words)) { cues.push(cue) }
    expect saved_book(tab) == book
  }
}

test "the Facial cue menu offers no cue whose words the phrase has" {
  tab = open_with(older_book())
  for (phrase, is_offered) in [(1, false), (2, true)] {
    tab.click("Add a facial cue to phrase {phrase}")
    offered = tab.texts(role(:menuitem))
    for words in ["Head nod", "head nod", "Don’t blink", "don't blink"] {
      expect offered.has(words) == is_offered
    }

    tab.press("escape")
  }
}

test "invisible characters alone aren't a cue's words" {
  tab = open_with(book_of(["A"]))
  add_in_words(tab, 1, "\u{200b} \u{ad}")
  expect tab.count(css(".page .bar")) == 0 and tab.is_disabled("Add cue")
}

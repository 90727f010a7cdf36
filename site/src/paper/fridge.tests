import test_tabs { BrowserTab, css }
import ../rules/cue { Cue }
import ../rules/phrase { Span }
import ../rules/samples { book_of }
import ../steps { open_blank, open_with, printed, show }
import ./measuring { expect_pages_fit, printed_cues }

with test_tabs

// WANT is the only new sign. The strip has OLD, which has a sketch, and BARE, which hasn't.
fn practicing() -> BrowserTab {
  var book = book_of(["BARE X OLD", "WANT MORE MILK X"], learned: "MORE MILK OLD BARE X")
  for _, edit sign in book.signs {
    sign.meaning = sign.label.lower_ascii() + "!"
    sign.note = "How to sign it"
    if sign.label != "BARE" { sign.sketch.draw(:pen, [(1, 1)]) }
  }

  edit phrase = book.sheets[1].phrases[0]
  phrase.translation = "More milk?"
  phrase.stretch_cue(Cue.of(:brows_up), none, Span { first: 1, last: 2 })
  tab = open_with(book)
  show(tab, "Practice")
  tab
}

test "a gap empties a card, but a reminder keeps its sketch and its note" {
  tab = practicing()
  expect printed(tab) == "gap MORE gap X BARE OLD"
  expect tab.count(css(".reminder .pen")) == 1 and tab.texts(css(".help p")) == ["How to sign it"]
  expect tab.count(css(".empty-card")) == 1 and tab.count(css(".empty-card .pen")) == 0
  expect tab.texts(css(".meaning")) == ["more!", "milk!", "x!", "bare!", "old!"]
  expect printed_cues(tab) == ["Eyebrows raised: MORE gap"]
}

test "each pattern blanks what it says" {
  tab = practicing()
  tab.type("Leave gaps for", "Signs we've learned")
  expect printed(tab) == "WANT gap gap gap BARE gap"
  tab.type("Leave gaps for", "Every sign")
  expect printed(tab) == "gap gap gap gap BARE gap"
  expect tab.count(css(".strip .pen")) == 1
  tab.type("Leave gaps for", "Facial cues")
  expect printed_cues(tab) == ["gap: MORE MILK"]
  expect tab.attribute(css(".page .bar"), "data-face") is none
  expect tab.texts(css(".translation")) == ["More milk?"]
  tab.type("Leave gaps for", "Translations")
  expect printed(tab) == "WANT MORE MILK X BARE OLD"
  expect tab.texts(css(".translation")) == ["gap"] and tab.count(css(".meaning")) == 0
}

test "pressing a card blanks it or fills it in, until another pattern is chosen" {
  tab = practicing()
  tab.click("Leave a gap for WANT")
  tab.click("Leave a gap for MORE")
  expect printed(tab) == "WANT gap gap X BARE OLD"
  tab.type("Leave gaps for", "Translations")
  expect printed(tab) == "WANT MORE MILK X BARE OLD"
}

test "both versions have the same cards in the same columns, and only the full one has them all" {
  tab = practicing()
  show(tab, "Both")
  expect tab.is_enabled("Print 2 pages")
  expect printed(tab) == "WANT MORE MILK X BARE OLD gap MORE gap X BARE OLD"
  columns = tab.bounding_boxes(css(".tile")).map(tile => (tile.x, tile.width))
  expect columns[..6] == columns[6..]
}

test "only the sheets are printed, at their real size" {
  tab = practicing()
  expect tab.is_visible("Leave a gap for MORE")
  tab.set_printing(true)
  expect tab.count(css(".page")) == 1
  expect tab.texts(css("button, input, select, h1, .controls")).is_empty()
  expect_pages_fit(tab)
}

test "there's nothing to print until there's a sign" { expect open_blank().is_disabled("Print") }

import random
import test_tabs { BrowserTab, css, role }
import ../paper/measuring { printed_cues }
import ../rules/samples { book_of }
import ../steps { add_cue, open_with, saved_book }

with test_tabs

const start = "Start of Head nod"
const end = "End of Head nod"

fn nodding() -> BrowserTab {
  tab = open_with(book_of(["A B C D E"], learned: "A B C D E"))
  add_cue(tab, 1, "Head nod")
  tab
}

// Presses a grip, and drags it sideways without letting go.
fn pull(tab: BrowserTab, grip: Str, pixels: F64) {
  tab.point_at(grip, 6.0, 10.0)
  tab.pointer_down()
  tab.point_at(grip, 6.0 + pixels, 10.0)
}

test "a cue starts over the whole phrase, and its ends are dragged to the nearest sign" {
  tab = nodding()
  expect printed_cues(tab) == ["Head nod: A B C D E"]
  pull(tab, end, -130.0)
  tab.pointer_up()
  pull(tab, start, 180.0)
  tab.pointer_up()
  tab.reload()
  expect printed_cues(tab) == ["Head nod: C D"]

  // The editor's bar lines up with the same two cards.
  bar = tab.bounding_box(css(".cue-bar"))
  cards = tab.bounding_boxes(css(".sign-card"))
  expect (bar.x, bar.x + bar.width) == (cards[2].x, cards[3].x + cards[3].width)
}

test "the arrow keys move an end, which stops at the edge and at the other end" {
  tab = nodding()
  for key in ["right", "left", "left"] { tab.press_in(end, key) }
  expect printed_cues(tab) == ["Head nod: A B C"]
  for _ in 0..4 { tab.press_in(start, "right") }
  expect printed_cues(tab) == ["Head nod: C"]
}

test "Escape gives up a drag" {
  tab = nodding()
  pull(tab, end, -224.0)
  expect tab.is_visible("Head nod over A B C")
  tab.press("escape")
  tab.pointer_up()
  expect tab.is_visible("Head nod over A B C D E")
  expect printed_cues(tab) == ["Head nod: A B C D E"]
}

test "a cue can be used twice in a phrase, and one of its bars removed" {
  tab = nodding()
  for _ in 0..3 { tab.press_in(end, "left") }
  tab.click("Add Head nod to E")
  expect printed_cues(tab) == ["Head nod: A B", "Head nod: E"]
  tab.click("Head nod over A B")
  tab.click(role(:menuitem, "Remove this cue"))
  expect printed_cues(tab) == ["Head nod: E"]
  tab.click("Head nod over E")
  tab.click(role(:menuitem, "Cover the whole phrase"))
  expect printed_cues(tab) == ["Head nod: A B C D E"]
}

test "a cue stays with its signs when cards are moved or removed" {
  tab = nodding()
  for _ in 0..2 { tab.press_in(end, "left") }
  tab.focus("Move A")
  for key in ["space", "right", "right", "right", "space"] { tab.press(key) }
  expect printed_cues(tab) == ["Head nod: B C", "Head nod: A"]
  tab.click("Remove B")
  expect printed_cues(tab) == ["Head nod: C", "Head nod: A"]
}

test "a cue in the teacher's words is offered again for other phrases" {
  tab = open_with(book_of(["A,B"]))
  add_cue(tab, 1, "In your teacher's words…")
  tab.type("What does the face or body do?", "  ")
  expect tab.is_disabled("Add cue")
  tab.type("What does the face or body do?", " Lean in ")
  tab.press("enter")
  add_cue(tab, 2, "Lean in")
  expect printed_cues(tab) == ["Lean in: A", "Lean in: B"]
}

test "stretching one bar leaves the cue's other bar alone" {
  tab = nodding()
  for _ in 0..3 { tab.press_in(end, "left") }
  tab.click("Add Head nod to E")
  tab.press_in(css(`.grip[data-end=last][aria-valuenow="2"]`), "right")
  expect printed_cues(tab) == ["Head nod: A B C", "Head nod: E"]
}

test "two cues over the same signs are printed apart, each with its own face" {
  tab = nodding()
  add_cue(tab, 1, "Big smile")
  bars = tab.bounding_boxes(css(".page .bar"))
  expect bars.size == 2 and not bars[0].overlaps(bars[1])
  expect tab.attribute(css(".page [data-face=head_nod] .motion"), "d")
    == tab.attribute(css(".lane[data-face=head_nod] .motion"), "d")
  expect tab.attribute(css(".page [data-face=smile] g path"), "d")
    != tab.attribute(css(".page [data-face=head_nod] g path"), "d")
}

test "when a key joins two bars, the next key doesn't stretch a third" {
  tab = nodding()
  for _ in 0..4 { tab.press_in(end, "left") }
  tab.click("Add Head nod to C")
  tab.click("Add Head nod to E")
  tab.press_in(css(`.grip[data-end=first][aria-valuenow="3"]`), "left")
  tab.press("left")
  expect printed_cues(tab) == ["Head nod: A B C", "Head nod: E"]
}

// Only about five of its cards are in sight at once.
fn nodding_at_length() -> BrowserTab {
  tab = open_with(book_of(["A B C D E F G H I J"]))
  add_cue(tab, 1, "Head nod")
  tab
}

fn is_in_sight(tab: BrowserTab, target: Str) -> Bool {
  tab.bounding_box(target).overlaps(tab.bounding_box(css(".track")))
}

test "an end that's moved by keys stays in sight" {
  tab = nodding_at_length()
  tab.focus(start)
  for _ in 0..8 { tab.press("right") }
  expect is_in_sight(tab, start)
}

test "an end is dropped on the card under the pointer, though the cards were scrolled meanwhile" {
  tab = nodding_at_length()
  pull(tab, start, 224.0)
  tab.scroll_by(css(".track"), 336.0, 0.0)
  tab.point_at("Sketch and describe F", 2.0, 2.0)
  tab.pointer_up()
  expect tab.name_of(css(".cue-name")) == "Head nod over F G H I J"
}

// The model knows only which cards nod, and which card the held end is on.
test "the held end stays held and in sight, and moves only its own bar, by any keys and drags" {
  set_time_limit(2m)
  var rng = random.new(each(0..3))
  held = each(End.all)
  outward = if held == :first { -1 } else { 1 }
  var book = book_of(["A B C D E F G H I J K L"]), at = rng.between(4, 7)
  var nods = List.filled_by(12, i => i == at or ((i - at) % 2 == 0 and rng.chance(0.8)))
  for i, edit card in book.sheets[0].phrases[0].cards {
    if nods[i] { card.cues = [Cue.of(:head_nod)] }
  }

  tab = open_with(book)
  tab.focus(grip_at(held, at))
  for _ in 0..8 {
    to = (at + [outward, outward, -outward][rng.below(3)]).clamp(0, 11)
    if rng.chance(0.3) {
      pull(tab, grip_at(held, at), 5.0)
      tab.scroll_by(css(".track"), F64(rng.between(-300, 300)), 0.0)
      card = css("#card-{book.sheets[0].cards()[to].id}")
      tab.point_at(card, if held == :first { 6.0 } else { 98.0 }, 40.0)
      tab.pointer_up()
    } else if to != at {
      tab.press(if to < at { "left" } else { "right" })
    }

    if to == at + outward {
      nods[to] = true
      while nods.get(at + outward) == true { at += outward }
    } else if to != at and nods[to] {
      nods[at] = false
      at = to
    }

    expect saved_book(tab).sheets[0].cards().map(card => not card.cues.is_empty()) == nods
    expect tab.is_focused(grip_at(held, at)) and is_in_sight(tab, grip_at(held, at))
  }
}

fn grip_at(held: End, position: Int) -> Text {
  css(".grip[data-end={held.name}][aria-valuenow='{position + 1}']")
}

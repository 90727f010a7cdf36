// Reads random books back from the paper, going by where things are really drawn, and compares each
// card with what was entered. The layout is only asked which phrases and signs are for review.
import random { Rng }
import test_tabs { BoundingBox, BrowserTab, css }
import ../rules/book { Book }
import ../rules/cue { Cue }
import ../rules/gaps { Pattern }
import ../rules/layout { lay_out }
import ../rules/phrase { Card, Phrase, Span }
import ../rules/samples { book_of }
import ../rules/sheet { CardSize, PhraseCount, Sheet }
import ../steps { open_with, show }
import ./measuring { bars_on, is_level, pieces, shares_columns, texts_in, tiles_on }

with test_tabs

const vocabulary: List<Text> = [
  "YOU", "WANT", "MORE", "MILK", "EAT", "BATH", "BED", "NOW", "WHERE", "GRANDMOTHER-VISIT", "CL:3",
  "GO",
]

const cues: List<Cue> = [
  Cue.of(:brows_up),
  Cue.of(:head_nod),
  Cue { face: :other, words: "Lean in" },
]

fn random_phrases(edit rng: Rng, words: [Text]) -> Text {
  var phrases = List<Text>()
  for _ in 0..rng.between(2, 5) {
    var typed = ""
    for _ in 0..rng.below(12) { typed.add(words[rng.below(words.size)] + " ") }
    phrases.push(typed)
  }

  phrases.join(",")
}

// The second sheet is the one that's open. It leaves out some words, so that it has a review strip.
fn random_book(seed: Int, pattern: Pattern, review_phrases: PhraseCount) -> Book {
  var rng = random.new(seed)
  words = rng.sample(vocabulary, 8)
  lesson = random_phrases(edit rng, words)
  earlier = if review_phrases > 0 { random_phrases(edit rng, words) + "," } else { "" }
  var book = book_of([earlier + vocabulary.join(" "), lesson])

  // Lines are longest when there are few reminders.
  share_learned = if rng.chance(0.5) { 0.4 } else { 0.9 }
  for id, edit sign in book.signs {
    sign.is_learned = rng.chance(share_learned)
    if rng.chance(0.6) { sign.meaning = "means {id}" }
    if rng.chance(0.5) { sign.note = "note {id}" }
    for _ in 0..rng.below(3) { sign.sketch.draw(:pen, [(100, 100), (300, 300)]) }
  }

  edit sheet = book.sheets[1]
  sheet.card_size = CardSize.all[rng.below(CardSize.all.size)]
  sheet.gaps.pattern = pattern
  for id in sheet.cards().map(card => card.id) + book.signs.keys() {
    if rng.chance(0.2) { sheet.gaps.chosen[id] = rng.chance(0.5) }
  }

  sheet.review_phrases = review_phrases
  add_cues_and_translations(edit rng, edit sheet)

  // Either sheet may have chosen gaps for the earlier one's cards.
  if review_phrases > 0 {
    add_cues_and_translations(edit rng, edit book.sheets[0])
    for card in book.sheets[0].cards() {
      if rng.chance(0.4) {
        book.sheets[rng.below(2)].gaps.chosen[card.id] = rng.chance(0.5)
      }
    }
  }

  book
}

fn add_cues_and_translations(edit rng: Rng, edit sheet: Sheet) {
  for edit phrase in sheet.phrases {
    phrase.translation = "phrase {phrase.id}"
    if phrase.cards.is_empty() { continue }
    for _ in 0..rng.below(5) {
      (a, b) = (rng.below(phrase.cards.size), rng.below(phrase.cards.size))
      phrase.stretch_cue(cues[rng.below(cues.size)], none, Span {
        first: min(a, b),
        last: max(a, b),
      })
    }
  }
}

// All that a reader can tell about one card. A cue has a < or a > if its bar is open at this card.
data Reading {
  heading: Text,
  label: Text,
  strokes: Int,
  is_reminder: Bool,
  note: List<Text>,
  meaning: List<Text>,
  cues: List<Text>,
}

fn marked(words: Str, is_open_before: Bool, is_open_after: Bool) -> Text {
  "{if is_open_before { "<" } else { "" }}{words}{if is_open_after { ">" } else { "" }}"
}

fn read_paper(tab: BrowserTab, tiles: [BoundingBox]) -> List<Reading> {
  (headings, labels, pens) = (pieces(tab, "h3"), pieces(tab, ".gloss"), pieces(tab, ".pen"))
  (reminders, notes) = (pieces(tab, ".reminder"), pieces(tab, ".help p"))
  (meanings, bars) = (pieces(tab, ".meaning"), bars_on(tab))
  for bar in bars { expect bars.count(other => other.box.overlaps(bar.box)) == 1 }

  List.filled_by(tiles.size, at => {
    tile = tiles[at]
    over = bars.filter(bar => bar.cards.has(at))
    under = meanings.filter(meaning => {
      shares_columns(meaning.box, tile)
        and tiles.last_where(last => last.y < meaning.box.y) is some(last)
        and is_level(last, tile)
    })

    Reading {
      heading: headings.last_where(heading => heading.box.y < tile.y)?.text else "",
      label: texts_in(tile, labels).join(" "),
      strokes: texts_in(tile, pens).size,
      is_reminder: not texts_in(tile, reminders).is_empty(),
      note: texts_in(tile, notes),
      meaning: under.map(meaning => meaning.text),
      cues: over
        .map(
          bar => marked(
            bar.words,
            bar.is_open_before and bar.box.x > tile.x - 1.0,
            bar.is_open_after and bar.box.x + bar.box.width < tile.x + tile.width + 1.0,
          )
        )
        .sorted(),
    }
  })
}

fn reviewed(book: Book) -> List<Phrase> {
  lay_out(book, 1).review_phrases.map(place => copy book.sheets[0].phrases[place.phrase])
}

// What README.md says that each card should be. The boxes only tell it where the breaks are.
fn expected(
  book: Book,
  is_practice: Bool,
  tiles: [BoundingBox],
  pages: [BoundingBox],
) -> List<Reading> {
  sheet = book.sheets[1]
  strip = Phrase { id: 0, cards: lay_out(book, 1).strip }
  pattern: Pattern? = if is_practice { sheet.gaps.pattern } else { none }
  var readings = List<Reading>(), seen = Set<Int>()
  own = sheet.phrases.filter(each => not each.cards.is_empty())
  for number, phrase in own + reviewed(book) + [strip] {
    if is_practice and number < own.size and not phrase.is_practiced { continue }
    is_in_strip = phrase.id == strip.id
    credit = if number < own.size { "" } else { " Review, from Untitled sheet" }
    translation = if pattern == :translations { "gap" } else { phrase.translation }
    for position, card in phrase.cards {
      sign = book.signs[card.sign]
      strokes = sign.sketch.marks.size
      is_reminder = not sign.is_learned and not seen.has(sign.id)
      seen.add(sign.id)

      fits_pattern = pattern == :every_sign
        or (pattern == :learned and sign.is_learned)
        or (pattern == :every_other and position % 2 == 0)
      is_wanted =
        sheet.gaps.chosen.get(card.id) else (fits_pattern and (strokes > 0 or not is_in_strip))
      keeps_label =
        strokes == 0 and (is_reminder or is_in_strip) and not (is_reminder and sign.note != "")
      is_gap = is_practice and is_wanted and not keeps_label
      keeps_sketch = not is_gap or is_reminder or is_in_strip
      hides_meaning = sign.meaning == "" or pattern == :translations or (is_gap and keeps_sketch)

      at = readings.size
      begins_line = at == 0 or not is_level(tiles[at - 1], tiles[at])
      ends_line = at == tiles.size - 1 or not is_level(tiles[at], tiles[at + 1])
      is_continued = pages.any(page => tiles[at - position].y < page.y < tiles[at].y)
      readings.push(Reading {
        heading: if is_in_strip {
          "Review Single signs from earlier sheets"
        } else if not is_continued {
          "{number + 1} {translation}{credit}"
        } else if pattern == :translations {
          "{number + 1} (continued){credit}"
        } else {
          "{number + 1} {translation} (continued){credit}"
        },
        label: if is_gap { "gap" } else { sign.label },
        strokes: if keeps_sketch { strokes } else { 0 },
        is_reminder,
        note: if is_reminder and sign.note != "" { [sign.note] } else { [] },
        meaning: if hides_meaning { [] } else { [sign.meaning] },
        cues: card.cues
          .map(
            cue => marked(
              if pattern == :cues { "gap" } else { cue.words },
              begins_line and phrase.cards.get(position - 1)?.cues.has(cue) == true,
              ends_line and phrase.cards.get(position + 1)?.cues.has(cue) == true,
            )
          )
          .sorted(),
      })
    }
  }

  readings
}

fn expect_as_entered(tab: BrowserTab, book: Book, is_practice: Bool) {
  tiles = tiles_on(tab)
  own = book.sheets[1].phrases.filter(phrase => phrase.is_practiced or not is_practice)
  expect tiles.size
    == own.sum(phrase => phrase.cards.size)
      + reviewed(book).sum(phrase => phrase.cards.size)
      + lay_out(book, 1).strip.size
  wanted = expected(book, is_practice, tiles, tab.bounding_boxes(css(".page")))
  for i, reading in read_paper(tab, tiles) { expect reading == wanted[i] }
}

// The bars that one line leaves open go on in the same lanes of the next.
fn expect_lanes_kept(tab: BrowserTab) {
  var cut = List<(Int, Int, Text)>(), resumed = List<(Int, Int, Text)>()

  // A break is known by how many cards come before it.
  for bar in bars_on(tab) {
    if bar.is_open_after { cut.push((bar.line[0] + bar.line.size, bar.lane, bar.words)) }
    if bar.is_open_before { resumed.push((bar.line[0], bar.lane, bar.words)) }
  }

  expect cut.sorted() == resumed.sorted()
}

fn expect_both_versions(seed: Int, review_phrases: PhraseCount, unticks: Bool = false) {
  var book = random_book(seed, Pattern.all[seed % Pattern.all.size], review_phrases)
  if unticks {
    for edit sheet in book.sheets {
      for at, edit phrase in sheet.phrases { phrase.is_practiced = (seed + at) % 2 == 0 }
    }
  }

  expect reviewed(book).is_empty() == (review_phrases == 0)
  tab = open_with(book)
  for is_practice in [false, true] {
    if is_practice { show(tab, "Practice") }
    tab.set_printing(true)
    expect_as_entered(tab, book, is_practice)
    expect_lanes_kept(tab)
    tab.set_printing(false)
  }
}

// A book takes Chromium a few seconds, so the seeds are listed and not generated.
test "both versions of a random sheet read back as they were entered" {
  set_time_limit(3m)
  expect_both_versions(each(0..20), 0)
}

test "both versions of a random sheet with review phrases read back as they were entered" {
  set_time_limit(3m)
  expect_both_versions(each(20..30), 3)
}

test "both versions of a random sheet read back as entered when every other phrase is unticked" {
  set_time_limit(3m)
  expect_both_versions(each(30..40), 3, unticks: true)
}

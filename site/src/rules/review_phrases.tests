import random { Rng }
import ./book { Book }
import ./cue { Cue }
import ./phrase { Card, ReviewChoice, Span }
import ./samples { book_of, labels }

const brows = Cue.of(:brows_up)
const nod = Cue.of(:head_nod)

// What each sheet reviews, with room for two phrases.
fn reviewed(book: Book) -> List<Text> {
  sheets = book.sheets.map(sheet => Sheet { ..sheet, review_phrases: 2 })
  review_phrases_of(sheets, sheets.size - 1).map(places => {
    places
      .map(place => labels(book, place.phrase_in(sheets).cards.map(card => card.sign)))
      .join(",")
  })
}

test "phrases take turns, leaving out a sheet's own and those with no cards" {
  expect reviewed(book_of([",A,B,C", "X", "X", "C"])) == ["", "A,B", "C,A", "B,A"]
}

test "the same signs in another order, or with one more, are another phrase" {
  expect reviewed(book_of(["A B,B A,A B A", "A B"])) == ["", "B A,A B A"]
}

test "a cue makes another phrase, but the order of cues and the translation don't" {
  var book = book_of(["A B", "A B"])
  whole = Span { first: 0, last: 1 }
  for cue in [brows, nod] { book.sheets[0].phrases[0].stretch_cue(cue, none, whole) }
  book.sheets[1].phrases[0].translation = "Something else"
  book.sheets[1].phrases[0].stretch_cue(nod, none, whole)
  expect reviewed(book) == ["", "A B"]
  book.sheets[1].phrases[0].stretch_cue(brows, none, Span { first: 0, last: 0 })
  expect reviewed(book) == ["", "A B"]
  book.sheets[1].phrases[0].stretch_cue(brows, none, whole)
  expect reviewed(book) == ["", ""]
}

test "the latest earlier copy's choice is the one that counts" {
  var book = book_of(["A,B,C", "", "A,C", ""])
  book.sheets[0].phrases[0].review = :never_reviewed
  book.sheets[0].phrases[2].review = :first
  book.sheets[2].phrases[1].review = :never_reviewed
  expect reviewed(book) == ["", "C,B", "B", "B,A"]
}

// Two signs and two cues, so that many phrases are the same or nearly so.
fn random_sheets(edit rng: Rng) -> List<Sheet> {
  var sheets = List<Sheet>()
  for id in 0..12 {
    var sheet = Sheet { id, review_phrases: rng.below(4) }
    for at in 0..rng.below(5) {
      var phrase = Phrase { id: at, review: ReviewChoice.all[rng.below(3)] }
      for _ in 0..rng.below(3) {
        cues = if rng.chance(0.6) { [] } else { rng.sample([brows, nod], rng.between(1, 2)) }
        phrase.cards.push(Card { id: 0, sign: rng.below(2), cues })
      }

      sheet.phrases.push(phrase)
    }

    sheets.push(sheet)
  }

  sheets
}

fn spelled(phrase: Phrase) -> Text {
  phrase.cards.map(card => "{card.sign} {card.cues.has(brows)} {card.cues.has(nod)}").join(",")
}

// The model has no queue. It spells phrases out, and looks back for each one's last time.
test "phrases set to First go ahead, and then those that have waited longest" (seed: u64) {
  var rng = random.new(seed), shown = List<Text>(), latest = Map<Text, Place>()
  sheets = random_sheets(edit rng)
  for index, chosen in review_phrases_of(sheets, sheets.size - 1) {
    own = sheets[index].phrases.map(spelled)
    var due = latest.keys().filter(words => {
      words != ""
        and not own.has(words)
        and latest[words].phrase_in(sheets).review != :never_reviewed
    })

    due.sort_by(
      words => (
        latest[words].phrase_in(sheets).review != :first,
        shown.find_last_where(other => other == words) else 0,
      )
    )
    due.truncate(sheets[index].review_phrases)
    expect chosen == due.map(words => latest[words])
    shown += due + own
    for at, words in own { latest[words] = Place { sheet: index, phrase: at } }
  }
}

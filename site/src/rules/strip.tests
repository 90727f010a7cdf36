import random
import ./layout { lay_out }
import ./samples { book_of, labels }
import ./sheet { PhraseCount }

// The strip of each sheet in turn, with room for two signs.
fn strips(lessons: [Str], learned: Str = "") -> List<Text> {
  book = book_of(lessons, learned: learned)
  sheets = book.sheets.map(sheet => Outline { signs: sheet.signs(), strip_size: 2 })
  List.filled_by(
    sheets.size,
    i => labels(book, strip_signs(sheets[i], sheets[..i], book.learned())),
  )
}

test "a strip has signs from earlier sheets, but none of its own sheet's" {
  expect strips(["A B A", "B C", "A B C"]) == ["", "A", ""]
}

test "strips take turns through the old signs" {
  expect strips(["A B C D E", "X", "X", "X", "X"]) == ["", "A B", "C D", "E A", "B C"]
}

test "signs that aren't learned come first" {
  expect strips(["A B C", "X"], learned: "A B") == ["", "C A"]
}

test "a learned sign doesn't come round while unfamiliar ones fill the strip" {
  expect strips(["A B C", "X", "X", "X"], learned: "A") == ["", "B C", "B C", "B C"]
}

test "a sign that's on a later sheet again waits from then" {
  expect strips(["A B C D E", "A", "X"]) == ["", "B C", "D E"]
}

type Word = a | b | c | d | e | f | g | h
type StripSize = Size where it <= 4
type Words = List<Word> where it.size <= 6
data Lesson { phrases: (Words, Words), strip_size: StripSize, review_phrases: PhraseCount }

// The model has no queue. It keeps all that was ever shown, and looks back for each sign's last
// time.
fn modeled_strips(lessons: [Lesson], learned: [Word]) -> List<List<Word>> {
  var shown = List<Word>(), shown_whole = List<Words>(), found = List<List<Word>>()
  for lesson in lessons {
    own: List<Words> = [lesson.phrases.0, lesson.phrases.1]
    var due = List<Words>()
    for at, phrase in shown_whole {
      if not (phrase.is_empty() or own.has(phrase) or shown_whole[at + 1..].has(phrase)) {
        due.push(phrase)
      }
    }

    due.truncate(lesson.review_phrases)
    shown_whole += due + own
    in_phrases = (due + own).flat_map(phrase => phrase)
    var strip = Word.all.filter(word => shown.has(word) and not in_phrases.has(word))
    strip.sort_by(word => (learned.has(word), shown.find_last_where(other => other == word) else 0))
    strip.truncate(lesson.strip_size)
    shown += strip + in_phrases
    found.push(strip)
  }

  found
}

fn spelled(words: [Word]) -> Text { words.map(word => word.name).join(" ") }

fn expect_modeled_strips(lessons: [Lesson], learned: [Word]) {
  typed = lessons.map(lesson => "{spelled(lesson.phrases.0)},{spelled(lesson.phrases.1)}")
  var book = book_of(typed.map(sheet => sheet[..]), learned: spelled(learned))
  for i, edit sheet in book.sheets {
    (sheet.strip_size, sheet.review_phrases) = (lessons[i].strip_size, lessons[i].review_phrases)
  }

  for i, strip in modeled_strips(lessons, learned) {
    expect labels(book, lay_out(book, i).strip.map(card => card.sign)) == spelled(strip)
  }
}

test "a strip takes unfamiliar signs first, and then those that have waited longest" (
  lessons: List<Lesson>,
  learned: Words,
) {
  expect_modeled_strips(lessons, learned)
}

// Generated lists are mostly short, and a slip in the order may take many lessons to show.
test "over a whole term, strips take unfamiliar signs and then those that have waited longest" (
  seed: u64,
) {
  var rng = random.new(seed), lessons = List<Lesson>()
  most_phrases = each(0, 3)
  for _ in 0..12 {
    first = rng.sample(Word.all, rng.below(5))
    second = rng.sample(Word.all, rng.below(4))
    lessons.push(Lesson {
      phrases: (first, second),
      strip_size: rng.below(5),
      review_phrases: rng.between(0, most_phrases),
    })
  }

  expect_modeled_strips(lessons, rng.sample(Word.all, rng.below(9)))
}

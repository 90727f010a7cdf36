// Gathers a sheet's review strip from the sheets before it.
//
// Signs wait in a queue, and go to its back whenever a sheet shows them, in a phrase or in its own
// strip. So signs take turns, though learned ones only get the room that unfamiliar ones leave.
import ./book { Book }
import ./phrase { Card }
import ./review_phrases { Place, is_among }
import ./sheet { Sheet }

// Whether a sign is on a sheet that's earlier in the list, and isn't on this one, in its own
// phrases or those that it reviews.
pub spec fn is_sign_due(sign: Int, book: Book, index: Size, review_phrases: [Place]) -> Bool {
  require index < book.sheets.size

  not book.sheets[index].shows(sign)
    and not review_phrases.any(place => place.shows(sign, book.sheets))
    and any earlier in 0..index { book.sheets[earlier].shows(sign) }
}

// `chosen` has the review phrases of each sheet up to the one at `index`.
pub fn strip_of(book: Book, index: Size, chosen: [List<Place>]) -> List<Card> {
  proved require index < book.sheets.size and chosen.size == index + 1
  proved require every i in 0..=index {
    every place in chosen[i] { is_among(place, book.sheets, i) }
  }

  outlines = outlines_of(book, index, chosen)
  signs = strip_signs(outlines[index], outlines[..index], book.learned())

  // A sign has no card of its own in the strip, so it borrows the sign's id, which no card has.
  signs.map(sign => Card { id: sign, sign })
}

// What a strip needs to know of a sheet. `signs` has those of its review phrases, and then its own.
data Outline { signs: List<Int>, strip_size: Size }

fn Outline.shows(self, sign: Int) -> Bool { @signs.has(sign) }

pub spec fn has_no_repeats<T: Equal>(items: [T]) -> Bool {
  every later in 0..items.size {
    every earlier in 0..later { items[earlier] != items[later] }
  }
}

spec fn is_taught(sign: Int, sheets: [Outline]) -> Bool { sheets.any(sheet => sheet.shows(sign)) }

fn outlines_of(book: Book, index: Size, chosen: [List<Place>]) -> List<Outline> {
  proved require index < book.sheets.size and chosen.size == index + 1
  proved require every i in 0..=index {
    every place in chosen[i] { is_among(place, book.sheets, i) }
  }

  claim result.size == index + 1 and result[index].strip_size == book.sheets[index].strip_size

  // A review phrase brings no sign that an earlier sheet doesn't have.
  claim every sign: Int {
    is_sign_due(sign, book, index, chosen[index])
      == (is_taught(sign, result[..index]) and not result[index].shows(sign))
  }

  List.filled_by(index + 1, i => outline_of(book.sheets, i, chosen[i]))
}

fn outline_of(sheets: [Sheet], index: Size, review_phrases: [Place]) -> Outline {
  claim result.strip_size == sheets[index].strip_size
  claim every sign: Int {
    result.shows(sign)
      == (sheets[index].shows(sign) or review_phrases.any(place => place.shows(sign, sheets)))
  }

  cards = review_phrases.flat_map(place => place.phrase_in(sheets).cards)
  signs = cards.map(card => card.sign) + sheets[index].signs()
  Outline { signs, strip_size: sheets[index].strip_size }
}

fn strip_signs(sheet: Outline, earlier: [Outline], learned: Set<Int>) -> List<Int> {
  claim every sign in result { is_taught(sign, earlier) and not sheet.shows(sign) }
  claim has_no_repeats(result) and result.size <= sheet.strip_size

  // The strip is only short if there's nothing more to review.
  claim result.size == sheet.strip_size or every sign: Int {
    if is_taught(sign, earlier) and not sheet.shows(sign) { result.has(sign) }
  }

  // Every unfamiliar sign goes ahead of every learned one.
  claim every at in 0..result.size {
    if learned.has(result[at]) {
      every sign: Int {
        if is_taught(sign, earlier) and not sheet.shows(sign) and not learned.has(sign) {
          result[..at].has(sign)
        }
      }
    }
  }

  var queue = List<Int>()
  for done, past in earlier {
    invariant every sign: Int { queue.has(sign) == is_taught(sign, earlier[..done]) }

    strip = next_in_line(queue, past, learned)
    send_to_back(edit queue, strip)
    send_to_back(edit queue, past.signs)
  }

  next_in_line(queue, sheet, learned)
}

// Signs that aren't learned yet go ahead of the rest.
fn next_in_line(queue: [Int], sheet: Outline, learned: Set<Int>) -> List<Int> {
  proved require has_no_repeats(queue)
  claim every sign in result { queue.has(sign) and not sheet.shows(sign) }
  claim has_no_repeats(result) and result.size <= sheet.strip_size
  claim result.size == sheet.strip_size
    or every sign in queue { sheet.shows(sign) or result.has(sign) }
  claim every at in 0..result.size {
    if learned.has(result[at]) {
      every sign in queue {
        sheet.shows(sign) or learned.has(sign) or result[..at].has(sign)
      }
    }
  }

  shown = Set.of(sheet.signs)
  waiting = queue.filter(sign => not shown.has(sign))
  var strip =
    waiting.filter(sign => not learned.has(sign)) + waiting.filter(sign => learned.has(sign))
  strip.truncate(sheet.strip_size)
  strip
}

fn send_to_back(edit queue: List<Int>, signs: [Int]) {
  proved require has_no_repeats(queue)
  claim has_no_repeats(queue)
  claim every sign: Int {
    queue.has(sign) == ((old queue).has(sign) or signs.has(sign))
  }

  moved = Set.of(signs)
  queue.retain(sign => not moved.has(sign))
  for at, sign in signs {
    invariant every other: Int {
      queue.has(other)
        == if signs.has(other) { not signs[at..].has(other) } else { (old queue).has(other) }
    }

    if not signs[at + 1..].has(sign) { queue.push(sign) }
  }
}

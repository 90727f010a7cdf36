// Chooses the earlier phrases that each sheet brings back whole.
//
// Phrases wait in a queue, and go to its back whenever a sheet has them, for review or as its own.
// Of phrases that are the same, only the latest copy can be in the queue.
import ./phrase { Phrase }
import ./sheet { Sheet }

// Which sheet a phrase is on, and where.
pub data Place { sheet: Size, phrase: Size }

pub fn Place.phrase_in(self, sheets: [Sheet]) -> read Phrase { sheets[@sheet].phrases[@phrase] }

// The review phrases of each sheet, in printed order.
pub fn review_phrases_of(sheets: [Sheet]) -> List<List<Place>> {
  checksums = sheets.map(sheet => sheet.phrases.map(checksum_of))
  var queue = List<Place>(), chosen = List<List<Place>>()
  for index, sheet in sheets {
    drop_copies(edit queue, sheets, checksums, index)
    reviewed = next_in_line(queue, sheets, sheet.review_phrases)
    send_to_back(edit queue, reviewed)
    add_own(edit queue, sheets, index)
    chosen.push(reviewed)
  }

  chosen
}

// The queue is gone through for each sheet at every keystroke, and this rules out most of it
// without comparing cards.
fn checksum_of(phrase: Phrase) -> Int { phrase.cards.sum(card => card.sign % 4096) }

// Drops the phrases that are the same as one of this sheet's own.
fn drop_copies(edit queue: List<Place>, sheets: [Sheet], checksums: [List<Int>], index: Size) {
  (own, own_checksums) = (sheets[index].phrases, checksums[index])
  queue.retain(place => {
    not (own_checksums.has(checksums[place.sheet][place.phrase])
      and has_copy(own, place.phrase_in(sheets)))
  })
}

fn has_copy(phrases: [Phrase], phrase: Phrase) -> Bool {
  phrases.any(other => phrase.is_same_as(other))
}

// Phrases that are set to First go ahead of the rest.
fn next_in_line(queue: [Place], sheets: [Sheet], count: Size) -> List<Place> {
  var next = queue.filter(place => place.phrase_in(sheets).review == :first)
    + queue.filter(place => place.phrase_in(sheets).review != :first)
  next.truncate(count)
  next
}

fn send_to_back(edit queue: List<Place>, places: [Place]) {
  queue.retain(place => not places.has(place))
  queue.extend(places)
}

fn add_own(edit queue: List<Place>, sheets: [Sheet], index: Size) {
  own = sheets[index].phrases
  for at, phrase in own {
    if phrase.cards.is_empty() or phrase.review == :left_out { continue }
    if not has_copy(own[at + 1..], phrase) { queue.push(Place { sheet: index, phrase: at }) }
  }
}

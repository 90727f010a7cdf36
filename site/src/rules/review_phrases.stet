// Chooses the earlier phrases that each sheet brings back whole.
//
// Phrases wait in a queue, and go to its back whenever a sheet has them, for review or as its own.
// Of phrases that are the same, only the latest copy can be in the queue.
import ./phrase { Phrase, are_same }
import ./strip { has_no_repeats }
import ./sheet { Sheet }

// Which sheet a phrase is on, and where.
pub data Place { sheet: Size, phrase: Size }

pub fn Place.phrase_in(self, sheets: [Sheet]) -> read Phrase { sheets[@sheet].phrases[@phrase] }

pub spec fn Place.shows(self, sign: Int, sheets: [Sheet]) -> Bool {
  sheets.get(@sheet)?.phrases.get(@phrase) is some(phrase)
    and phrase.cards.any(card => card.sign == sign)
}

// Whether this is a phrase on one of the first `count` sheets.
pub spec fn is_among(place: Place, sheets: [Sheet], count: Int) -> Bool {
  place.sheet < count
    and sheets.get(place.sheet) is some(sheet)
    and place.phrase < sheet.phrases.size
}

pub spec fn phrases_at(places: [Place], sheets: [Sheet]) -> [Phrase] {
  require every place in places { is_among(place, sheets, sheets.size) }

  places.map(place => sheets[place.sheet].phrases[place.phrase])
}

spec fn is_on(phrase: Phrase, phrases: [Phrase]) -> Bool {
  any other in phrases { are_same(phrase, other) }
}

// Whether this phrase has cards, isn't set to Never, and is the latest copy on the first `count`
// sheets.
spec fn is_waiting(place: Place, sheets: [Sheet], count: Int) -> Bool {
  if not is_among(place, sheets, count) or count > sheets.size { return false }
  phrase = sheets[place.sheet].phrases[place.phrase]
  phrase.cards.size > 0
    and phrase.review != :never_reviewed
    and not is_on(phrase, sheets[place.sheet].phrases[place.phrase + 1..])
    and every later in place.sheet + 1..count { not is_on(phrase, sheets[later].phrases) }
}

// Whether this phrase is waiting on a sheet that's earlier than `index`, and isn't the same as one
// of that sheet's own.
spec fn is_phrase_due(place: Place, sheets: [Sheet], index: Int) -> Bool {
  sheet = sheets.get(index) else return false
  is_waiting(place, sheets, index)
    and not is_on(sheets[place.sheet].phrases[place.phrase], sheet.phrases)
}

spec fn goes_first(place: Place, sheets: [Sheet]) -> Bool {
  sheets.get(place.sheet)?.phrases.get(place.phrase)?.review == :first
}

// Whether these are phrases that are due, once each, and as many as the sheet asks for unless no
// more are due. One that's in turn never goes ahead of one that's set to First, or takes its place.
pub spec fn are_well_chosen(places: [Place], sheets: [Sheet], index: Int) -> Bool {
  sheet = sheets.get(index) else return false
  (every place in places { is_phrase_due(place, sheets, index) })
    and has_no_repeats(places)
    and places.size <= sheet.review_phrases
    and (places.size == sheet.review_phrases or every place: Place {
      if is_phrase_due(place, sheets, index) { places.has(place) }
    })
    and every at in 0..places.size {
      goes_first(places[at], sheets) or every place: Place {
        if is_phrase_due(place, sheets, index) and goes_first(place, sheets) {
          places[..at].has(place)
        }
      }
    }
}

// Whether each of these is the same as none of the sheet's own phrases, and as no other of these.
pub spec fn are_all_different(places: [Place], sheets: [Sheet], index: Int) -> Bool {
  sheet = sheets.get(index) else return false
  every at in 0..places.size {
    sheets.get(places[at].sheet)?.phrases.get(places[at].phrase) is some(phrase)
      and (every own in sheet.phrases { not are_same(phrase, own) })
      and every earlier in places[..at] {
        sheets.get(earlier.sheet)?.phrases.get(earlier.phrase) is some(other)
          and not are_same(phrase, other)
      }
  }
}

// Of two phrases that are the same, one isn't the latest copy.
proof fn due_phrases_differ(a: Place, b: Place, sheets: [Sheet], index: Int) {
  require is_phrase_due(a, sheets, index), is_phrase_due(b, sheets, index), a != b
  claim not are_same(sheets[a.sheet].phrases[a.phrase], sheets[b.sheet].phrases[b.phrase])
}

// The review phrases of each sheet up to the one at `last`, in printed order.
pub fn review_phrases_of(sheets: [Sheet], last: Size) -> List<List<Place>> {
  require last < sheets.size
  claim result.size == last + 1
  claim every index in 0..=last {
    every place in result[index] { is_among(place, sheets, index) }
  }

  claim are_well_chosen(result[last], sheets, last)
  claim are_all_different(result[last], sheets, last)

  checksums = sheets.map(sheet => sheet.phrases.map(checksum_of))
  var queue = List<Place>(), chosen = List<List<Place>>()
  for index in 0..=last {
    // The queue has each phrase that could come back, once.
    invariant has_no_repeats(queue)
      and every place: Place { queue.has(place) == is_waiting(place, sheets, index) }
    invariant chosen.size == index
    invariant index == 0 or are_well_chosen(chosen[index - 1], sheets, index - 1)

    drop_copies(edit queue, sheets, checksums, index)
    reviewed = next_in_line(queue, sheets, sheets[index].review_phrases)
    send_to_back(edit queue, reviewed)
    add_own(edit queue, sheets, index)
    chosen.push(reviewed)
  }

  prove every a in chosen[last] {
    every b in chosen[last] {
      a == b or not are_same(sheets[a.sheet].phrases[a.phrase], sheets[b.sheet].phrases[b.phrase])
    }
  } by {
    if a != b { due_phrases_differ(a, b, sheets, last) }
  }

  chosen
}

// The queue is gone through for each sheet at every keystroke, and this rules out most of it
// without comparing cards.
fn checksum_of(phrase: Phrase) -> Int { phrase.cards.sum(card => card.sign % 4096) }

// Drops the phrases that are the same as one of this sheet's own.
fn drop_copies(edit queue: List<Place>, sheets: [Sheet], checksums: [List<Int>], index: Size) {
  proved require index < sheets.size
    and checksums == sheets.map(sheet => sheet.phrases.map(checksum_of))
  proved require has_no_repeats(queue)
    and every place: Place { queue.has(place) == is_waiting(place, sheets, index) }
  claim has_no_repeats(queue)
    and every place: Place { queue.has(place) == is_phrase_due(place, sheets, index) }

  (own, own_checksums) = (sheets[index].phrases, checksums[index])
  queue.retain(place => {
    not (own_checksums.has(checksums[place.sheet][place.phrase])
      and has_copy(own, place.phrase_in(sheets)))
  })
}

fn has_copy(phrases: [Phrase], phrase: Phrase) -> Bool {
  claim result == is_on(phrase, phrases)

  phrases.any(other => phrase.is_same_as(other))
}

// Phrases that are set to First go ahead of the rest.
fn next_in_line(queue: [Place], sheets: [Sheet], count: Size) -> List<Place> {
  proved require has_no_repeats(queue)
  claim every place in result { queue.has(place) }
  claim has_no_repeats(result) and result.size <= count
  claim result.size == count or every place in queue { result.has(place) }
  claim every at in 0..result.size {
    goes_first(result[at], sheets) or every place in queue {
      if goes_first(place, sheets) { result[..at].has(place) }
    }
  }

  var next = queue.filter(place => place.phrase_in(sheets).review == :first)
    + queue.filter(place => place.phrase_in(sheets).review != :first)
  next.truncate(count)
  next
}

fn send_to_back(edit queue: List<Place>, places: [Place]) {
  proved require has_no_repeats(queue) and has_no_repeats(places)
  claim has_no_repeats(queue)
  claim every place: Place {
    queue.has(place) == ((old queue).has(place) or places.has(place))
  }

  queue.retain(place => not places.has(place))
  queue.extend(places)
}

fn add_own(edit queue: List<Place>, sheets: [Sheet], index: Size) {
  proved require index < sheets.size
  proved require has_no_repeats(queue)
    and every place: Place { queue.has(place) == is_phrase_due(place, sheets, index) }
  claim has_no_repeats(queue)
    and every place: Place { queue.has(place) == is_waiting(place, sheets, index + 1) }

  own = sheets[index].phrases
  for at, phrase in own {
    invariant every place: Place {
      queue.has(place)
        == (is_waiting(place, sheets, index + 1) and (place.sheet < index or place.phrase < at))
    }

    if phrase.cards.is_empty() or phrase.review == :never_reviewed { continue }
    if not has_copy(own[at + 1..], phrase) { queue.push(Place { sheet: index, phrase: at }) }
  }
}

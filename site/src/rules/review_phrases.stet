// Chooses the earlier phrases that each sheet brings back whole.
//
// Phrases wait in a queue, and go to its back whenever a sheet has them, for review or as its own.
// Of phrases that are the same, only the latest copy is in the queue.
import ./phrase { Phrase }
import ./sheet { Sheet }

// Which sheet a phrase is on, and where.
pub data Place { sheet: Size, phrase: Size }

pub fn Place.phrase_in(self, sheets: [Sheet]) -> read Phrase { sheets[@sheet].phrases[@phrase] }

// The review phrases of each sheet, in printed order.
pub fn review_phrases_of(sheets: [Sheet]) -> List<List<Place>> {
  var queue = List<Place>(), chosen = List<List<Place>>()
  for index, sheet in sheets {
    reviewed = next_in_line(queue, sheet, sheets)
    queue.retain(place => not reviewed.has(place))
    queue.extend(reviewed)
    for at, own in sheet.phrases {
      queue.retain(place => not place.phrase_in(sheets).is_same_as(own))
      queue.push(Place { sheet: index, phrase: at })
    }

    chosen.push(reviewed)
  }

  chosen
}

// Phrases that are set to First go ahead of the rest.
fn next_in_line(queue: [Place], sheet: Sheet, sheets: [Sheet]) -> List<Place> {
  waiting = queue.filter(place => {
    phrase = place.phrase_in(sheets)
    not phrase.cards.is_empty() and not sheet.phrases.any(own => phrase.is_same_as(own))
  })

  var next = waiting.filter(place => place.phrase_in(sheets).review == :first)
    + waiting.filter(place => place.phrase_in(sheets).review == :in_turn)
  next.truncate(sheet.review_phrases)
  next
}

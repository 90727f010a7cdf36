// What a sheet prints, in order: its own phrases, its review phrases and its strip. Each is a
// passage, which knows its heading and its size of cards, so the layout treats them all alike.
import ./phrase { Card, Phrase }
import ./reading { are_passages_of }
import ./review_phrases { Place, is_among, phrases_at }
import ./sheet { CardSize, Sheet }

// What a passage's heading says. A review phrase has the name of the sheet that it's from as its
// `source`, and is otherwise like any phrase.
pub type Section = phrase(number: Size, translation: Text, source: Text?) | strip

pub data Passage { section: Section, card_size: CardSize, cards: List<Card> }

pub fn passages_of(
  sheets: [Sheet],
  index: Size,
  review_phrases: [Place],
  strip: [Card],
) -> List<Passage> {
  require index < sheets.size
  proved require every place in review_phrases { is_among(place, sheets, index) }
  claim are_passages_of(result, sheets, index, review_phrases, strip)
  claim result.flat_map(passage => passage.cards)
    == sheets[index].cards()
      + phrases_at(review_phrases, sheets).flat_map(phrase => phrase.cards)
      + strip

  sheet = sheets[index]
  var passages = List<Passage>()
  for done, phrase in sheet.phrases {
    invariant passages.flat_map(passage => passage.cards)
      == sheet.phrases[..done].flat_map(each => each.cards)

    add_phrase(edit passages, phrase, sheet.card_size, source: none)
  }

  for done, place in review_phrases {
    invariant passages.flat_map(passage => passage.cards)
      == sheet.cards() + phrases_at(review_phrases, sheets)[..done].flat_map(each => each.cards)

    source = Text(sheets[place.sheet].name())
    add_phrase(edit passages, place.phrase_in(sheets), :small, source: source)
  }

  passages.push(Passage { section: :strip, card_size: :small, cards: strip })
  passages
}

fn add_phrase(edit passages: List<Passage>, phrase: Phrase, card_size: CardSize, source: Text?) {
  // A phrase that has no cards yet isn't printed, so it doesn't take a number.
  number = passages.count(passage => not passage.cards.is_empty()) + 1
  section = Section.phrase(number, phrase.translation, source)
  passages.push(Passage { section, card_size, cards: phrase.cards })
}

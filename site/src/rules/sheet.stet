// One sheet for the fridge, as the family has entered it. layout.stet works out how it's printed.
import json { Json }
import ./gaps { Gaps }
import ./phrase { Card, Phrase }

pub table CardSize | label: Str {
  small            | "Small"
  medium           | "Medium"
  large            | "Large"
}

pub CardSize is Json

pub const most_review_phrases = 3

pub type PhraseCount = Size where it <= most_review_phrases

pub data Sheet {
  key id: Int,
  title: Text = "",
  phrases: List<Phrase> = [],
  card_size: CardSize = :medium,
  gaps: Gaps = Gaps {},
  strip_size: Size = 6,             // The most signs that its review strip may have.
  review_phrases: PhraseCount = 0,  // The most phrases that it may bring back.
}

// Saved books have the name that the strip's size had first.
pub Sheet is Json { strip_size as "review_size" }

pub fn Sheet.name(self) -> Str {
  if @title.is_blank() { "Untitled sheet" } else { @title }
}

// Every card, in reading order.
pub fn Sheet.cards(self) -> List<Card> { @phrases.flat_map(phrase => phrase.cards) }

pub fn Sheet.signs(self) -> List<Int> {
  claim every sign: Int { result.has(sign) == @shows(sign) }

  @cards().map(card => card.sign)
}

pub fn Sheet.shows(self, sign: Int) -> Bool {
  @phrases.any(phrase => phrase.cards.any(card => card.sign == sign))
}

// Adds a phrase to the end, in place of a last one that has no cards and no translation.
pub fn Sheet.put_last(edit self, take phrase: Phrase) {
  if @phrases.last() is some(last) and last.cards.is_empty() and last.translation.is_blank() {
    _ = @phrases.pop()
  }

  @phrases.push(phrase)
}

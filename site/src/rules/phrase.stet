// A phrase is a list of cards, and the translation that the family typed for it.
//
// Each card carries its own cues, and a cue has no position of its own. So moving, removing or
// wrapping cards can't slide a cue onto another sign.
import json { Json }
import ./cue { Cue }
import ./soundness { uses_in_phrase }

// One use of a sign. `sign` is the sign's id in the book.
pub data Card { key id: Int, sign: Int, cues: List<Cue> = [] }
pub Card is Json

// When a phrase comes back on later sheets.
pub table ReviewChoice | label: Str {
  in_turn              | "In turn"
  first                | "First"
  never_reviewed       | "Never"
}

// Saved books have the name that Never had first.
pub ReviewChoice is Json { never_reviewed as "left_out" }

pub data Phrase {
  key id: Int,
  cards: List<Card> = [],
  translation: Text = "",
  review: ReviewChoice = :in_turn,
  is_practiced: Bool = true,  // Whether it's ticked, and so is on its own sheet's practice sheet.
}

pub Phrase is Json

// Whether two phrases have the same signs in the same order, with the same cues over each.
pub spec fn are_same(a: Phrase, b: Phrase) -> Bool {
  a.cards.size == b.cards.size and every i in 0..a.cards.size {
    a.cards[i].sign == b.cards[i].sign
      and every cue: Cue { a.cards[i].cues.has(cue) == b.cards[i].cues.has(cue) }
  }
}

pub fn Phrase.is_same_as(self, other: Phrase) -> Bool {
  claim result == are_same(self, other)

  if @cards.size != other.cards.size { return false }
  for i, card in @cards {
    if card.sign != other.cards[i].sign { return false }
  }

  for i, card in @cards {
    cues = other.cards[i].cues
    if not (card.cues.all(cue => cues.has(cue)) and cues.all(cue => card.cues.has(cue))) {
      return false
    }
  }

  true
}

// The positions from `first` to `last`, with both included.
pub data Span { first: Size, last: Size } where first <= last

pub fn Span.has(self, position: Int) -> Bool { @first <= position <= @last }

pub table End | label: Str {
  first       | "Start"
  last        | "End"
}

pub fn Span.at(self, end: End) -> Size {
  if end == :first { @first } else { @last }
}

// Moves one end by some cards. It stops at the phrase's edge, and at the other end.
pub fn Span.pulled(self, end: End, cards: Int, card_count: Size) -> Span {
  // Only that end moves, and it goes just as far as it was pulled unless that's past a stop.
  claim if end == :first { result.last == @last } else { result.first == @first }
  claim if end == :first and 0 <= @first + cards <= @last { result.first == @first + cards }
  claim if end == :last and @first <= @last + cards < card_count { result.last == @last + cards }
  claim if @last < card_count { result.last < card_count }

  match end {
    :first => Span { ..self, first: (@first + cards).clamp(0, @last) }
    :last => Span { ..self, last: max(min(@last + cards, card_count - 1), @first) }
  }
}

pub fn Phrase.whole(self) -> Span? {
  if @cards.is_empty() { none } else { Span { first: 0, last: @cards.size - 1 } }
}

pub fn Phrase.add_card(edit self, id: Int, sign: Int) {
  claim @cards == old @cards + [Card { id, sign }]

  @cards.push(Card { id, sign })
}

pub fn Phrase.remove_card(edit self, id: Int) {
  claim @cards == (old @cards).filter(card => card.id != id)

  @cards.retain(card => card.id != id)
}

// A copy that has this id, and whose cards have the ones after it.
pub fn Phrase.renumbered(self, id: Int) -> Phrase {
  claim are_same(result, self) and result.translation == @translation and result.review == @review
  claim every other: Int {
    uses_in_phrase(result, other) == Int(id <= other <= id + @cards.size)
  }

  var cards = List<Card>()
  for at, card in @cards { cards.push(Card { ..card, id: id + 1 + at }) }

  Phrase { ..self, id, cards }
}

pub fn Phrase.has_cue_worded(self, words: Str) -> Bool {
  @cards.any(card => card.cues.any(cue => cue.has_words(words)))
}

// Puts a cue over the cards in `now`, and takes it off the rest of those in `was`. With no `was`
// that adds a cue, and with no `now` it removes one.
pub fn Phrase.stretch_cue(edit self, cue: Cue, was: Span?, now: Span?) {
  claim @cards.size == old @cards.size
  claim every i in 0..@cards.size { is_restretched((old @cards)[i], @cards[i], i, cue, was, now) }

  for i in 0..@cards.size {
    if is_in(now, i) {
      if not @cards[i].cues.has(cue) { @cards[i].cues.push(cue) }
    } else if is_in(was, i) {
      @cards[i].cues.retain(other => other != cue)
    }
  }
}

fn is_in(span: Span?, position: Int) -> Bool { span is some(known) and known.has(position) }

// The card is the same sign, only this cue may differ, and it's there just where it was asked for.
spec fn is_restretched(from: Card, to: Card, at: Int, cue: Cue, was: Span?, now: Span?) -> Bool {
  is_asked_for = now is some(span) and span.first <= at <= span.last
  is_let_go = was is some(span) and span.first <= at <= span.last
  to.id == from.id
    and to.sign == from.sign
    and to.cues.has(cue) == (is_asked_for or (from.cues.has(cue) and not is_let_go))
    and every other: Cue { other == cue or to.cues.has(other) == from.cues.has(other) }
}

// Each cue that any of the cards has, once, in the order that they first appear.
pub fn cues_of(cards: [Card]) -> List<Cue> {
  claim every card in cards {
    every cue in card.cues { result.has(cue) }
  }

  claim every later in 0..result.size { not result[..later].has(result[later]) }

  var found = List<Cue>()
  for card in cards {
    for cue in card.cues {
      if not found.has(cue) { found.push(cue) }
    }
  }

  found
}

// Each unbroken run of cards that have this cue.
pub fn runs_of(cards: [Card], cue: Cue) -> List<Span> {
  claim every run in result { run.last < cards.size }
  claim every i in 0..cards.size { cards[i].cues.has(cue) == result.any(run => run.has(i)) }

  // Runs that touch are one run.
  claim every later in 0..result.size {
    every earlier in 0..later { result[earlier].last + 1 < result[later].first }
  }

  var runs = List<Span>()
  for i, card in cards {
    if not card.cues.has(cue) { continue }
    if runs.last() is some(run) and run.last + 1 == i {
      runs[runs.size - 1] = Span { first: run.first, last: i }
    } else {
      runs.push(Span { first: i, last: i })
    }
  }

  runs
}

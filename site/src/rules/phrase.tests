const brows = Cue.of(:brows_up)
const nod = Cue.of(:head_nod)

fn span(first: Size, last: Size) -> Span { Span { first, last } }

fn phrase_of(size: Int) -> Phrase {
  var phrase = Phrase { id: 0 }
  for id in 0..size { phrase.add_card(id, 100 + id) }
  phrase
}

test "a cue is added, stretched, shrunk and removed" {
  var phrase = phrase_of(5)
  phrase.stretch_cue(brows, none, span(1, 2))
  expect runs_of(phrase.cards, brows) == [span(1, 2)]
  phrase.stretch_cue(brows, span(1, 2), span(1, 4))
  expect runs_of(phrase.cards, brows) == [span(1, 4)]
  phrase.stretch_cue(brows, span(1, 4), span(3, 4))
  expect runs_of(phrase.cards, brows) == [span(3, 4)]
  phrase.stretch_cue(brows, span(3, 4), none)
  expect phrase == phrase_of(5)
}

test "two runs of one cue join when they meet, and leave other cues alone" {
  var phrase = phrase_of(5)
  phrase.stretch_cue(nod, none, span(1, 3))
  phrase.stretch_cue(brows, none, span(0, 0))
  phrase.stretch_cue(brows, none, span(3, 4))
  expect runs_of(phrase.cards, brows) == [span(0, 0), span(3, 4)]
  phrase.stretch_cue(brows, span(0, 0), span(0, 2))
  expect runs_of(phrase.cards, brows) == [span(0, 4)]
  expect runs_of(phrase.cards, nod) == [span(1, 3)]
  expect cues_of(phrase.cards) == [brows, nod]
}

test "removing a card doesn't slide its cue onto the next one" {
  var phrase = phrase_of(3)
  phrase.stretch_cue(brows, none, span(1, 1))
  phrase.remove_card(1)
  expect phrase.cards.map(card => card.sign) == [100, 102]
  expect cues_of(phrase.cards).is_empty()
}

test "a new card doesn't take on the cue before it" {
  var phrase = phrase_of(2)
  phrase.stretch_cue(brows, none, span(0, 1))
  phrase.add_card(2, 102)
  expect runs_of(phrase.cards, brows) == [span(0, 1)]
}

expect span(1, 2).pulled(:last, 1, 5) == span(1, 3)
expect span(1, 2).pulled(:last, 9, 5) == span(1, 4)
expect span(1, 2).pulled(:last, -9, 5) == span(1, 1)
expect span(1, 2).pulled(:first, -9, 5) == span(0, 2)
expect span(1, 2).pulled(:first, 9, 5) == span(2, 2)

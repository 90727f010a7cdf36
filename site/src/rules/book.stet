// All of a family's signs and sheets. Sheets are in the order of the lessons, earliest first.
//
// Changes name what they're about by its id. One whose subject has gone does nothing, since
// another tab may have removed it.
import json { Json }
import unicode
import ./phrase { Card, Phrase, are_same }
import ./sheet { Sheet }
import ./sign { Sign, is_one_word, labels_in, match_key, spelling_key, stem }
import ./soundness { is_consistent, is_sound }
import ./typing {
  adds_no_twin, can_be_seen, differ_only_at, ends_well, has_typed, keeps_signs, key_of, spelling_of,
  stem_of,
}

pub data Book {
  signs: Map<Int, Sign> = Map(),
  sheets: List<Sheet> = [],
  next_id: Int = 1,
  is_example: Bool = false,
}

pub Book is Json

pub type LabelProblem = blank | has_space | taken

// A book with one empty sheet to start on.
pub fn Book.blank() -> Book {
  claim is_sound(result)

  var book = Book {}
  _ = book.add_sheet()
  book
}

fn Book.new_id(edit self) -> Int {
  @next_id += 1
  @next_id - 1
}

pub fn Book.sign(self, id: Int) -> read Sign {
  @signs.get(id) else panic("a card names a sign that isn't in the book")
}

pub fn Book.sign_called(self, label: Str) -> Int? {
  claim match result {
    some(id) => @signs.get(id) is some(sign) and key_of(sign.label) == key_of(label)
    none => every _, sign in @signs { key_of(sign.label) != key_of(label) }
  }

  // An older book may have signs that look alike, and then the nearest one is meant.
  claim every _, sign in @signs {
    if unicode.folded(sign.label) == unicode.folded(label) {
      result is some(id) and unicode.folded(@signs[id].label) == unicode.folded(label)
    }
  }

  claim every _, sign in @signs {
    if spelling_of(sign.label) == spelling_of(label) {
      result is some(id) and spelling_of(@signs[id].label) == spelling_of(label)
    }
  }

  for id, sign in @signs {
    if unicode.equals_no_case(sign.label, label) { return id }
  }

  spelling = spelling_key(label)
  for id, sign in @signs {
    if spelling_key(sign.label) == spelling { return id }
  }

  key = match_key(label)
  for id, sign in @signs {
    if match_key(sign.label) == key { return id }
  }

  none
}

pub fn Book.learned(self) -> Set<Int> {
  claim every id: Int {
    result.has(id) == (@signs.get(id) is some(sign) and sign.is_learned)
  }

  var ids = Set<Int>()
  for id, sign in @signs {
    if sign.is_learned { ids.add(id) }
  }

  ids
}

pub fn Book.sheets_showing(self, sign: Int) -> Size { @sheets.count(sheet => sheet.shows(sign)) }

// Every change that the page makes goes through here. The claim is proved for each change that's
// passed, so one that's added later has to keep the book sound too.
pub fn Book.apply<R>(edit self, change: fn(edit Book) -> R) -> R {
  claim if is_sound(old self) { is_sound(self) }

  change(edit self)
}

// Returns the new sheet's id. It reviews as many phrases as the sheet before it.
pub fn Book.add_sheet(edit self) -> Int {
  claim if is_consistent(old self) { is_sound(self) }
  claim identical(@signs, old @signs)
  claim @sheets.size == old @sheets.size + 1 and identical(@sheets[..old @sheets.size], old @sheets)
  claim @sheets[old @sheets.size].review_phrases == ((old @sheets).last()?.review_phrases else 0)

  id = @new_id()
  phrase = Phrase { id: @new_id() }
  review_phrases = @sheets.last()?.review_phrases else 0
  @sheets.push(Sheet { id, phrases: [phrase], review_phrases })
  id
}

// A book always has a sheet to work on, so removing the last one leaves a blank one.
pub fn Book.remove_sheet(edit self, id: Int) {
  claim if is_sound(old self) { is_sound(self) }
  claim keeps_described_signs(old @signs, @signs)
  spec others = (old @sheets).filter(sheet => sheet.id != id)
  claim if others.size > 0 { identical(@sheets, others) }

  @sheets.retain(sheet => sheet.id != id)
  prove if is_sound(old self) { is_consistent(self) }
  if @sheets.is_empty() { _ = @add_sheet() }
  @forget_bare_signs()
}

pub fn Book.change_sheet(edit self, id: Int, change: fn(edit Sheet)) {
  if edit @sheets.first_where(sheet => sheet.id == id) is some(sheet) { change(edit sheet) }
}

// Returns the new phrase's id.
pub fn Book.add_phrase(edit self, sheet_id: Int) -> Int {
  claim if is_sound(old self) { is_sound(self) }

  id = @new_id()
  @change_sheet(sheet_id, sheet => sheet.phrases.push(Phrase { id }))
  id
}

// Adds a ticked copy of a phrase to the end of a sheet. Its cards get ids of their own, so no gap
// that was chosen for the original's is chosen for them.
pub fn Book.reuse_phrase(edit self, sheet_id: Int, phrase_id: Int) {
  claim if is_sound(old self) { is_sound(self) }
  claim identical(@signs, old @signs) and @sheets.size == old @sheets.size

  // That sheet ends with the copy, and nothing else changes.
  spec target = (old @sheets).find_where(sheet => sheet.id == sheet_id)
  claim if old @place_of(phrase_id) is some((sheet, phrase)) and target is some(to) {
    ends_with_copy((old @sheets)[to], @sheets[to], (old @sheets)[sheet].phrases[phrase])
      and every other in 0..@sheets.size {
        other == to or identical(@sheets[other], (old @sheets)[other])
      }
  } else {
    identical(self, old self)
  }

  (from, at) = @place_of(phrase_id) else return
  index = @sheets.find_where(sheet => sheet.id == sheet_id) else return
  reused = @sheets[from].phrases[at].renumbered(@next_id)
  @next_id += 1 + reused.cards.size
  @sheets[index].put_last(Phrase { ..reused, is_practiced: true })
}

// Whether a sheet has gained a copy of `original`, and has lost only a last phrase that had no
// cards and no translation.
spec fn ends_with_copy(was: Sheet, now: Sheet, original: Phrase) -> Bool {
  added = now.phrases.last() else return false
  had_blank =
    was.phrases.last() is some(last) and last.cards.size == 0 and last.translation.is_blank()
  are_same(added, original)
    and added.translation == original.translation
    and added.review == original.review
    and added.is_practiced
    and identical(
      now.phrases[..now.phrases.size - 1],
      was.phrases[..was.phrases.size - Int(had_blank)],
    )
    and identical(Sheet { ..now, phrases: was.phrases }, was)
}

pub fn Book.remove_phrase(edit self, id: Int) {
  claim if is_sound(old self) { is_sound(self) }
  claim keeps_described_signs(old @signs, @signs)
  claim @sheets.size == old @sheets.size and every i, sheet in old @sheets {
    identical(@sheets[i], Sheet {
      ..sheet,
      phrases: sheet.phrases.filter(phrase => phrase.id != id),
    })
  }

  for edit sheet in @sheets { sheet.phrases.retain(phrase => phrase.id != id) }
  @forget_bare_signs()
}

// Which sheet a phrase is on, and where.
fn Book.place_of(self, phrase_id: Int) -> (Size, Size)? {
  claim match result {
    some((sheet, phrase)) => @sheets.get(sheet)?.phrases.get(phrase)?.id == phrase_id
    none => every sheet in @sheets {
      every phrase in sheet.phrases { phrase.id != phrase_id }
    }
  }

  for index, sheet in @sheets {
    if sheet.phrases.find_where(phrase => phrase.id == phrase_id) is some(at) { return (index, at) }
  }

  none
}

pub fn Book.has_phrase(self, id: Int) -> Bool { @place_of(id) is not none }

pub fn Book.change_phrase(edit self, id: Int, change: fn(edit Phrase)) {
  claim if is_sound(old self) { is_sound(self) }

  (sheet, phrase) = @place_of(id) else return
  change(edit @sheets[sheet].phrases[phrase])
}

// Adds a card to the end of a phrase for each sign that was typed, in the order typed.
pub fn Book.add_cards(edit self, phrase_id: Int, typed: Str) {
  claim if is_sound(old self) { is_sound(self) }

  // Typing never makes a sign whose label can't be seen, or ends in a sentence's punctuation.
  claim every id, sign in @signs { (old @signs).has(id) or ends_well(sign.label) }

  // Nor does it make a second sign for a word that has one.
  claim if is_sound(old self) { adds_no_twin(old @signs, @signs) }

  // The typed words become cards after the ones that were there, and nothing else changes.
  claim match old @place_of(phrase_id) {
    none => identical(self, old self)
    some((sheet, phrase)) => if is_sound(old self) {
      has_typed(labels_in(typed), old self, self, sheet, phrase)
    }
  }

  (sheet, phrase) = @place_of(phrase_id) else return
  words = labels_in(typed)

  // A word that's already a label is taken whole, so that A.M. can be one.
  known = words.map(word => @sign_called(word))
  for done, word in words {
    invariant if is_sound(old self) {
      is_sound(self)
        and has_typed(words[..done], old self, self, sheet, phrase)
        and adds_no_twin(old @signs, @signs)
    }

    spec before = @signs
    found = if known[done] is none { @sign_for(word) } else { known[done] }
    proof typing.still_adds_no_twin(old @signs, before, @signs)
    sign = found else continue
    @add_card(sheet, phrase, sign)
  }
}

fn Book.add_card(edit self, sheet: Size, phrase: Size, sign: Int) {
  claim if is_sound(old self) and (old @signs).has(sign) { is_sound(self) }
  claim differ_only_at(old @sheets, @sheets, sheet, phrase) and identical(@signs, old @signs)
  claim @sheets[sheet].phrases[phrase].cards
    == (old @sheets)[sheet].phrases[phrase].cards + [Card { id: old @next_id, sign }]

  id = @new_id()
  @sheets[sheet].phrases[phrase].add_card(id, sign)
}

// The sign for a word without its closing punctuation, which is added if it's new.
fn Book.sign_for(edit self, word: Str) -> Int? {
  claim identical(@sheets, old @sheets)
  claim if is_sound(old self) { is_sound(self) and keeps_signs(old @signs, @signs) }
  claim if is_sound(old self) { adds_no_twin(old @signs, @signs) }
  claim match result {
    none => stem_of(word).size == 0
    some(id) => stem_of(word).size > 0
      and @signs.get(id) is some(sign)
      and key_of(sign.label) == key_of(stem_of(word))
  }

  claim every id, sign in @signs { (old @signs).get(id) == sign or ends_well(sign.label) }

  label = stem(word)
  if label.is_empty() { return none }
  @sign_called(label) else @add_sign(label)
}

pub fn Book.remove_card(edit self, phrase_id: Int, card_id: Int) {
  claim if is_sound(old self) { is_sound(self) }
  claim keeps_described_signs(old @signs, @signs)

  // Only that card goes, so the rest keep their order and their cues.
  claim match old @place_of(phrase_id) {
    none => identical(@sheets, old @sheets)
    some((sheet, phrase)) => differ_only_at(old @sheets, @sheets, sheet, phrase)
      and @sheets[sheet].phrases[phrase].cards
        == (old @sheets)[sheet].phrases[phrase].cards.filter(card => card.id != card_id)
  }

  @change_phrase(phrase_id, phrase => phrase.remove_card(card_id))
  @forget_bare_signs()
}

fn Book.add_sign(edit self, label: Str) -> Int {
  require is_one_word(label)
  claim @signs.get(result) == Sign { id: result, label } and identical(@sheets, old @sheets)
  claim every id: Int {
    id == result or identical(@signs.get(id), (old @signs).get(id))
  }

  claim if is_sound(old self) { not (old @signs).has(result) }
  claim if is_sound(old self) and old @sign_called(label) is none { is_sound(self) }

  id = @new_id()
  @signs[id] = Sign { id, label }
  id
}

pub fn Book.change_sign(edit self, id: Int, change: fn(edit Sign)) {
  if edit @signs.get(id) is some(sign) { change(edit sign) }
}

// Why this sign can't be given this label, if it can't.
pub fn Book.label_problem(self, id: Int, typed: Str) -> LabelProblem? {
  match labels_in(typed) {
    [] => :blank
    [label] => if @is_taken(label, id) { :taken } else { none }
    else => :has_space
  }
}

// An older book may have signs that look alike, and each of those may keep its own label.
fn Book.is_taken(self, label: Str, id: Int) -> Bool {
  claim result
    == (not (@signs.get(id) is some(own) and unicode.folded(own.label) == unicode.folded(label))
      and any other, sign in @signs { other != id and key_of(sign.label) == key_of(label) })

  if @signs.get(id) is some(own) and unicode.equals_no_case(own.label, label) { return false }
  key = match_key(label)
  @signs.any((other, sign) => other != id and match_key(sign.label) == key)
}

pub fn Book.relabel(edit self, id: Int, typed: Str) {
  claim if is_sound(old self) { is_sound(self) }

  // Nothing changes but that sign's label, and it can only become what was typed.
  claim identical(@sheets, old @sheets) and @signs.size == old @signs.size
  claim every other, sign in old @signs {
    @signs.get(other) is some(now)
      and now == Sign { ..sign, label: now.label }
      and (now.label == sign.label or (other == id and labels_in(typed) == [now.label]))
  }

  // A new label can be seen. Unless only its capitals are new, it looks like no other sign's.
  claim if (old @signs).get(id) is some(was) and @signs.get(id) is some(now) and now != was {
    can_be_seen(now.label)
      and (unicode.folded(now.label) == unicode.folded(was.label)
        or every other, sign in @signs { other == id or key_of(sign.label) != key_of(now.label) })
  }

  if @label_problem(id, typed) is none { @set_label(id, labels_in(typed)[0]) }
}

fn Book.set_label(edit self, id: Int, label: Str) {
  require is_one_word(label)
  claim if is_sound(old self) and not old @is_taken(label, id) { is_sound(self) }

  if edit @signs.get(id) is some(sign) { sign.label = label }
}

// A sign that's on a sheet can't be removed.
pub fn Book.remove_sign(edit self, id: Int) {
  claim if is_sound(old self) { is_sound(self) }
  claim identical(@sheets, old @sheets)
  claim every other, sign in old @signs {
    is_kept = other != id or any sheet in @sheets { sheet.shows(id) }
    if is_kept { @signs.get(other) == sign } else { not @signs.has(other) }
  }

  if @sheets_showing(id) == 0 { @signs.retain((other, _) => other != id) }
}

// Whether each sign that has a meaning, a note or a sketch, or that's learned, is just as it was.
spec fn keeps_described_signs(was: Map<Int, Sign>, now: Map<Int, Sign>) -> Bool {
  every id, sign in was {
    is_described = sign.meaning != ""
      or sign.note != ""
      or sign.sketch.marks.size > 0
      or sign.sketch.backdrop != :blank
    if is_described or sign.is_learned { now.get(id) == sign }
  }
}

// A mistyped label shouldn't be suggested forever. A sign that someone has put any work into stays.
fn Book.forget_bare_signs(edit self) {
  claim if is_sound(old self) { is_sound(self) }
  claim keeps_described_signs(old @signs, @signs)
  claim identical(@sheets, old @sheets)

  used = Set.of(@sheets.flat_map(sheet => sheet.signs()))
  @signs.retain((id, sign) => used.has(id) or sign != Sign { id, label: sign.label })
}

// What the rest of the page takes for granted. A book from outside is checked against this.
pub fn Book.is_sound(self) -> Bool {
  claim result == is_sound(self)

  not @sheets.is_empty() and @has_fresh_ids() and @has_its_signs() and @is_well_labeled()
}

fn Book.has_fresh_ids(self) -> Bool {
  claim result == soundness.has_fresh_ids(self)

  ids = @ids()
  Set.of(ids).size == ids.size and ids.all(id => id < @next_id)
}

fn Book.ids(self) -> List<Int> {
  claim every id: Int { result.count_of(id) == soundness.uses_in_book(self, id) }

  var ids = @signs.keys()
  for sheet in @sheets {
    ids.push(sheet.id)
    for phrase in sheet.phrases {
      ids.push(phrase.id)
      for card in phrase.cards { ids.push(card.id) }
    }
  }

  ids
}

fn Book.has_its_signs(self) -> Bool {
  claim result == soundness.has_its_signs(self)

  @sheets.all(sheet => sheet.phrases.all(phrase => phrase.cards.all(card => @signs.has(card.sign))))
}

fn Book.is_well_labeled(self) -> Bool {
  claim result == soundness.are_well_labeled(@signs)

  labels = @signs.values().map(sign => unicode.fold_simple(sign.label))
  @signs.all((id, sign) => sign.id == id and is_one_word(sign.label))
    and Set.of(labels).size == labels.size
}

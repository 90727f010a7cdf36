// All of a family's signs and sheets. Sheets are in the order of the lessons, earliest first.
// This file adds and changes sheets and phrases, and its parts in book/ do the rest.
//
// Changes name what they're about by its id. One whose subject has gone does nothing, since
// another tab may have removed it.
import json { Json }
import unicode
import unicode/forms
import ./changes { differ_only_at, ends_with_copy, keeps_described_signs, keeps_signs }
import ./phrase { Card, Phrase }
import ./sheet { Sheet }
import ./sign { Sign }
import ./soundness { is_consistent, is_sound }
import ./typing {
  adds_no_twin, as_seen, can_be_seen, ends_well, has_typed, key_of, spelling_of, stem_of,
  without_closing_run,
}

part book/labels, book/removing, book/checking

pub data Book {
  signs: Map<Int, Sign> = Map(),
  sheets: List<Sheet> = [],
  next_id: Int = 1,
  is_example: Bool = false,
}

pub Book is Json

// A book with one empty sheet to start on.
pub fn Book.blank() -> Book {
  claim is_sound(result)

  var book = Book {}
  _ = book.add_sheet()
  book
}

fn Book.new_id(edit self) -> Int {
  @next_id += 1
  @next_id - 1
}

pub fn Book.sign(self, id: Int) -> read Sign {
  @signs.get(id) else panic("a card names a sign that isn't in the book")
}

pub fn Book.learned(self) -> Set<Int> {
  claim every id: Int {
    result.has(id) == (@signs.get(id) is some(sign) and sign.is_learned)
  }

  var ids = Set<Int>()
  for id, sign in @signs {
    if sign.is_learned { ids.add(id) }
  }

  ids
}

pub fn Book.sheets_showing(self, sign: Int) -> Size { @sheets.count(sheet => sheet.shows(sign)) }

pub fn Book.change_sign(edit self, id: Int, change: fn(edit Sign)) {
  if edit @signs.get(id) is some(sign) { change(edit sign) }
}

// Every change that the page makes goes through here. The claim is proved for each change that's
// passed, so one that's added later has to keep the book sound too.
pub fn Book.apply<R>(edit self, change: fn(edit Book) -> R) -> R {
  claim if is_sound(old self) { is_sound(self) }

  change(edit self)
}

// Returns the new sheet's id. It reviews as many phrases as the sheet before it.
pub fn Book.add_sheet(edit self) -> Int {
  claim if is_consistent(old self) { is_sound(self) }
  claim identical(@signs, old @signs)
  claim @sheets.size == old @sheets.size + 1 and identical(@sheets[..old @sheets.size], old @sheets)
  claim @sheets[old @sheets.size].review_phrases == ((old @sheets).last()?.review_phrases else 0)

  id = @new_id()
  phrase = Phrase { id: @new_id() }
  review_phrases = @sheets.last()?.review_phrases else 0
  @sheets.push(Sheet { id, phrases: [phrase], review_phrases })
  id
}

pub fn Book.change_sheet(edit self, id: Int, change: fn(edit Sheet)) {
  if edit @sheets.first_where(sheet => sheet.id == id) is some(sheet) { change(edit sheet) }
}

// Returns the new phrase's id.
pub fn Book.add_phrase(edit self, sheet_id: Int) -> Int {
  claim if is_sound(old self) { is_sound(self) }

  id = @new_id()
  @change_sheet(sheet_id, sheet => sheet.phrases.push(Phrase { id }))
  id
}

// Adds a ticked copy of a phrase to the end of a sheet. Its cards get ids of their own, so no gap
// that was chosen for the original's is chosen for them.
pub fn Book.reuse_phrase(edit self, sheet_id: Int, phrase_id: Int) {
  claim if is_sound(old self) { is_sound(self) }
  claim identical(@signs, old @signs) and @sheets.size == old @sheets.size

  // That sheet ends with the copy, and nothing else changes.
  spec target = (old @sheets).find_where(sheet => sheet.id == sheet_id)
  claim if old @place_of(phrase_id) is some((sheet, phrase)) and target is some(to) {
    ends_with_copy((old @sheets)[to], @sheets[to], (old @sheets)[sheet].phrases[phrase])
      and every other in 0..@sheets.size {
        other == to or identical(@sheets[other], (old @sheets)[other])
      }
  } else {
    identical(self, old self)
  }

  (from, at) = @place_of(phrase_id) else return
  index = @sheets.find_where(sheet => sheet.id == sheet_id) else return
  reused = @sheets[from].phrases[at].renumbered(@next_id)
  @next_id += 1 + reused.cards.size
  @sheets[index].put_last(Phrase { ..reused, is_practiced: true })
}

// Which sheet a phrase is on, and where.
fn Book.place_of(self, phrase_id: Int) -> (Size, Size)? {
  claim match result {
    some((sheet, phrase)) => @sheets.get(sheet)?.phrases.get(phrase)?.id == phrase_id
    none => every sheet in @sheets {
      every phrase in sheet.phrases { phrase.id != phrase_id }
    }
  }

  for index, sheet in @sheets {
    if sheet.phrases.find_where(phrase => phrase.id == phrase_id) is some(at) { return (index, at) }
  }

  none
}

pub fn Book.has_phrase(self, id: Int) -> Bool { @place_of(id) is not none }

pub fn Book.change_phrase(edit self, id: Int, change: fn(edit Phrase)) {
  claim if is_sound(old self) { is_sound(self) }

  (sheet, phrase) = @place_of(id) else return
  change(edit @sheets[sheet].phrases[phrase])
}

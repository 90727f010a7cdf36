// What a typed word means: when two labels match, what's dropped from a word's end, and what typing
// adds to a phrase. These are the words of the claims in book/labels.stet, on matching, typing and
// renaming. None of them runs.
import unicode
import unicode/forms
import ./book { Book }
import ./changes { differ_only_at, keeps_signs }
import ./phrase { Card }
import ./sign { Sign }

// Whether the words have become cards at the end of the phrase at this place, and nothing that was
// in the book has changed.
pub spec fn has_typed(words: [Text], was: Book, now: Book, sheet: Int, phrase: Int) -> Bool {
  before = was.sheets.get(sheet)?.phrases.get(phrase) else return false
  after = now.sheets.get(sheet)?.phrases.get(phrase) else return false
  adds_in_order(before.cards, after.cards, labels_meant(words, was.signs), now.signs)
    and differ_only_at(was.sheets, now.sheets, sheet, phrase)
    and keeps_signs(was.signs, now.signs)
}

// The labels that some words mean, in the order typed. Punctuation alone means none.
spec fn labels_meant(words: [Text], signs: Map<Int, Sign>) -> [[u8]] {
  words.map(word => label_meant(word, signs)).filter(label => label.size > 0)
}

// A word that's already a label is taken whole, and any other loses its closing punctuation.
spec fn label_meant(word: [u8], signs: Map<Int, Sign>) -> [u8] {
  is_a_label = any _, sign in signs { key_of(sign.label) == key_of(word) }
  if is_a_label { word } else { stem_of(word) }
}

// Two words have the same key if they look alike. They then differ only in their capitals, in how
// their accents are encoded, in which apostrophe or hyphen they have, or in invisible characters.
pub spec fn key_of(word: [u8]) -> [Int] { look_of(spelling_of(word)) }

spec fn look_of(spelling: [Int]) -> [Int] {
  opaque
  forms.normalize_spec(:nfd, as_seen(spelling))
}

pub spec fn as_seen(codes: [Int]) -> [Int] {
  codes.filter(code => not is_unseen(code)).map(counts_as)
}

spec fn is_unseen(code: Int) -> Bool {
  code == 0xad or 0x200b <= code <= 0x200f or code == 0x2060 or code == 0xfeff
}

spec fn counts_as(code: Int) -> Int {
  if code is 0x2018 | 0x2019 { 0x27 } else if code is 0x2010 | 0x2011 { 0x2d } else { code }
}

pub spec fn can_be_seen(word: [u8]) -> Bool { utf8_chars(word).any(code => not is_unseen(code)) }

// Two words have the same spelling if they differ only in their capitals, or in how their accents
// are encoded. Splitting off an accent can uncover a capital, as in İ, so it's folded again.
pub spec fn spelling_of(word: [u8]) -> [Int] { decomposed(unicode.folded(word)) }

spec fn decomposed(folded: [u8]) -> [Int] {
  opaque
  forms.apply_mapping(:fold, forms.normalize_spec(:nfd, utf8_chars(folded)))
}

pub spec fn stem_of(word: [u8]) -> [u8] {
  opaque
  unicode.utf8_of_chars(without_closing_run(utf8_chars(word)))
}

pub spec fn without_closing_run(codes: [Int]) -> [Int] {
  if codes.last() is some(last) and is_closing(last) {
    without_closing_run(codes[..codes.size - 1])
  } else {
    codes
  }
}

// U+2026 is the ellipsis.
spec fn is_closing(code: Int) -> Bool { code is ',' | '.' | '?' | '!' | 0x2026 or is_unseen(code) }

// Whether a label ends in something that can be seen, and that isn't a sentence's punctuation.
pub spec fn ends_well(label: [u8]) -> Bool {
  utf8_chars(label).last() is some(last) and not is_closing(last)
}

// Whether `now` is the cards in `was`, and then a card with no cues for each label.
spec fn adds_in_order(was: [Card], now: [Card], labels: [[u8]], signs: Map<Int, Sign>) -> Bool {
  now.size == was.size + labels.size and now[..was.size] == was and every i in 0..labels.size {
    card = now[was.size + i]
    card.cues.is_empty()
      and signs.get(card.sign) is some(sign)
      and key_of(sign.label) == key_of(labels[i])
  }
}

// Whether each new sign's label is a word that no other sign has.
pub spec fn adds_no_twin(was: Map<Int, Sign>, now: Map<Int, Sign>) -> Bool {
  every id, sign in now {
    was.has(id) or every other_id, other in now {
      other_id == id or key_of(other.label) != key_of(sign.label)
    }
  }
}

pub proof fn still_adds_no_twin(was: Map<Int, Sign>, then: Map<Int, Sign>, now: Map<Int, Sign>) {
  claim if adds_no_twin(was, then) and adds_no_twin(then, now) and keeps_signs(then, now) {
    adds_no_twin(was, now)
  }
}

// A sign, as the family has written it down. The page knows no signs of its own.
import json { Json }
import unicode
import unicode/forms
import ./sketch { Sketch }
import ./typing {
  as_seen, can_be_seen, ends_well, key_of, spelling_of, stem_of, without_closing_run,
}

pub data Sign {
  key id: Int,
  label: Text,         // The teacher's name for it, such as THANK-YOU.
  meaning: Text = "",  // What's printed under its card.
  note: Text = "",     // How to make it, for its reminder.
  sketch: Sketch = Sketch {},
  is_learned: Bool = false,
}

pub Sign is Json

// Labels match if they look alike, so that DON’T isn't a second sign beside DON'T.
pub fn match_key(label: Str) -> Text {
  claim utf8_chars(result) == key_of(label) and result == unicode.utf8_of_chars(key_of(label))

  plain = plainly(spelling_key(label))

  // An invisible character may have kept two accents out of their usual order.
  key = unicode.nfd(plain)
  proof forms.form_matches_spec(:nfd, plain)
  proof unicode.utf8_round_trips_text(key)
  key
}

// Capitals make no difference to a spelling, so that "milk" isn't a second sign beside "MILK".
// An accent may be a part of its letter, or a character of its own.
pub fn spelling_key(label: Str) -> Text {
  claim utf8_chars(result) == spelling_of(label)
  claim result == unicode.utf8_of_chars(spelling_of(label))

  folded = unicode.fold_simple(label)
  split = unicode.nfd(folded)
  key = unicode.fold_simple(split)
  proof forms.form_matches_spec(:nfd, folded)
  proof forms.mapping_matches_utf8(:fold, split)
  proof unicode.utf8_round_trips_text(key)
  key
}

fn plainly(text: Str) -> Text {
  claim utf8_chars(result) == as_seen(utf8_chars(text))

  chars = text.char_list()
  var plain = List<Char>()
  for done, char in chars {
    invariant plain.map(each => Int(u32(each))) == as_seen(utf8_chars(text)[..done])

    if not is_invisible(char) { plain.push(plain_form(char)) }
  }

  Text.from_chars(plain)
}

fn is_invisible(char: Char) -> Bool {
  char is '\u{ad}' | '\u{200b}'..='\u{200f}' | '\u{2060}' | '\u{feff}'
}

fn is_visible(word: Str) -> Bool {
  claim result == can_be_seen(word)

  not word.char_list().all(is_invisible)
}

table plain_form(char: Char) -> Char {
  '‘' or '’'               => '\''
  '\u{2010}' or '\u{2011}' => '-'
  else                     => char
}

// A typed word without the run of sentence punctuation and invisible characters at its end.
pub fn stem(word: Str) -> Text {
  claim result == stem_of(word)
  claim result.is_empty() or ends_well(result)

  var chars = word.char_list()
  while chars.last() is some(last) and (last is ',' | '.' | '?' | '!' | '…' or is_invisible(last)) {
    invariant without_closing_run(chars.map(char => Int(u32(char))))
      == without_closing_run(utf8_chars(word))

    _ = chars.pop()
  }

  kept = Text.from_chars(chars)
  proof unicode.utf8_round_trips_text(kept)
  kept
}

// Splits what was typed at its spaces. A label of several words is written with hyphens.
pub fn labels_in(typed: Str) -> List<Text> {
  claim result == unicode.words(typed.replace("\u{feff}", "")).filter(word => can_be_seen(word))

  // `words` would take U+FEFF for a space, and split a word at it.
  unicode.words(typed.replace("\u{feff}", ""))
    .filter(word => is_visible(word))
    .map(word => Text(word))
}

expect labels_in("  you\u{a0}THANK-YOU\tfs-Ana ") == ["you", "THANK-YOU", "fs-Ana"]
expect labels_in(" ").is_empty()

// Whether this is one word, with no spaces around it either.
pub fn is_one_word(label: Str) -> Bool { unicode.words(label) == [label] }

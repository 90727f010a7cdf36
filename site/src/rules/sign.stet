// A sign, as the family has written it down. The page knows no signs of its own.
import json { Json }
import unicode
import unicode/forms
import ./sketch { Sketch }
import ./typing { key_of }

pub data Sign {
  key id: Int,
  label: Text,         // The teacher's name for it, such as THANK-YOU.
  meaning: Text = "",  // What's printed under its card.
  note: Text = "",     // How to make it, for its reminder.
  sketch: Sketch = Sketch {},
  is_learned: Bool = false,
}

pub Sign is Json

// Labels match whatever their capitals, so that "milk" isn't a second sign beside "MILK".
// An accent may be a part of its letter, or a character of its own.
pub fn Sign.is_called(self, label: Str) -> Bool {
  claim result == (key_of(@label) == key_of(label))

  match_key(@label) == match_key(label)
}

fn match_key(label: Str) -> Text {
  claim utf8_chars(result) == key_of(label)

  folded = unicode.fold_simple(label)
  split = unicode.nfd(folded)
  proof forms.form_matches_spec(:nfd, folded)
  proof forms.mapping_matches_utf8(:fold, split)
  unicode.fold_simple(split)
}

// Splits what was typed at its spaces. A label of several words is written with hyphens.
pub fn labels_in(typed: Str) -> List<Text> {
  claim result == unicode.words(typed)

  unicode.words(typed).map(word => Text(word))
}

expect labels_in("  you\u{a0}THANK-YOU\tfs-Ana ") == ["you", "THANK-YOU", "fs-Ana"]
expect labels_in(" ").is_empty()

// Whether this is one word, with no spaces around it either.
pub fn is_one_word(label: Str) -> Bool { unicode.words(label) == [label] }

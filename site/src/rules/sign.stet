// A sign, as the family has written it down. The page knows no signs of its own.
import json { Json }
import unicode
import ./sketch { Sketch }

pub data Sign {
  key id: Int,
  label: Text,         // The teacher's name for it, such as THANK-YOU.
  meaning: Text = "",  // What's printed under its card.
  note: Text = "",     // How to make it, for its reminder.
  sketch: Sketch = Sketch {},
  is_learned: Bool = false,
}

pub Sign is Json

// Labels match whatever their capitals, so that "milk" isn't a second sign beside "MILK".
pub fn Sign.is_called(self, label: Str) -> Bool { unicode.equals_no_case(@label, label) }

// Splits what was typed at its spaces. A label of several words is written with hyphens.
pub fn labels_in(typed: Str) -> List<Text> {
  claim result == unicode.words(typed)

  unicode.words(typed).map(word => Text(word))
}

expect labels_in("  you\u{a0}THANK-YOU\tfs-Ana ") == ["you", "THANK-YOU", "fs-Ana"]
expect labels_in(" ").is_empty()

// Whether this is one word, with no spaces around it either.
pub fn is_one_word(label: Str) -> Bool { unicode.words(label) == [label] }

// A sign, as the family has written it down. The page knows no signs of its own.
import json { Json }
import ./sketch { Sketch }

pub data Sign {
  key id: Int,
  label: Text,         // The teacher's name for it, such as THANK-YOU.
  meaning: Text = "",  // What's printed under its card.
  note: Text = "",     // How to make it, for its reminder.
  sketch: Sketch = Sketch {},
  is_learned: Bool = false,
}

pub Sign is Json

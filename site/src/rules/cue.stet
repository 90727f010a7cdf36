// What the face or the head does during a sign.
import json { Json }
import ./book { labels_in, match_key }

// The cues that the page has a picture for. Any other is `other`, in the teacher's own words.
pub table Face  | words: Str {
  brows_up      | "Eyebrows raised"
  brows_down    | "Eyebrows lowered"
  head_shake    | "Head shake"
  head_nod      | "Head nod"
  head_tilt     | "Head tilt"
  eyes_wide     | "Eyes wide"
  cheeks_puffed | "Cheeks puffed"
  lips_pursed   | "Lips pursed"
  smile         | "Big smile"
  other         | ""
}

pub Face is Json

pub data Cue { face: Face, words: Text }
pub Cue is Json

pub fn Cue.of(face: Face) -> Cue { Cue { face, words: face.words } }

pub fn ready_made() -> List<Cue> { Face.all.filter(face => face != :other).map(Cue.of) }

// Words are compared one at a time, as labels are.
pub fn Cue.has_words(self, words: Str) -> Bool { keys_in(@words) == keys_in(words) }

fn keys_in(words: Str) -> List<Text> { labels_in(words).map(word => match_key(word)) }

// What the teacher's words mean: a ready-made cue, or else the first saved one, or else a new one.
pub fn cue_meant(words: Str, saved: [Cue]) -> Cue {
  (ready_made() + saved).first_where(cue => cue.has_words(words)) else Cue { face: :other, words }
}

// What the face or the head does during a sign.
import json { Json }

// The cues that the page has a picture for. Any other is `other`, in the teacher's own words.
pub table Face  | words: Str {
  brows_up      | "Eyebrows raised"
  brows_down    | "Eyebrows lowered"
  head_shake    | "Head shake"
  head_nod      | "Head nod"
  head_tilt     | "Head tilt"
  eyes_wide     | "Eyes wide"
  cheeks_puffed | "Cheeks puffed"
  lips_pursed   | "Lips pursed"
  smile         | "Big smile"
  other         | ""
}

pub Face is Json

pub data Cue { face: Face, words: Text }
pub Cue is Json

pub fn Cue.of(face: Face) -> Cue { Cue { face, words: face.words } }

pub fn ready_made() -> List<Cue> { Face.all.filter(face => face != :other).map(Cue.of) }

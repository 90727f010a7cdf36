// The little face that stands for a cue.
import ./rules/cue { Face }

data Features {
  brows: Str = "M10 11.5h3.5M18.5 11.5h3.5",
  eyes: Str = "M11.8 15v.8M20.2 15v.8",
  mouth: Str = "M13.5 21.5h5",
  motion: Str = "",
}

fn features_of(face: Face) -> Features {
  match face {
    :brows_up => Features { brows: "M9.5 11q2.3-3.6 4.6 0M17.9 11q2.3-3.6 4.6 0" }
    :brows_down => Features { brows: "M9.5 11l4.5 2.2M22.5 11L18 13.2" }
    :head_shake => Features { motion: "M2.8 13L.9 16l1.9 3M29.2 13l1.9 3-1.9 3" }
    :head_nod => Features { motion: "M13 2.8L16 .9l3 1.9M13 29.2l3 1.9 3-1.9" }
    :head_tilt => Features { motion: "M22 2q6 2 8 8" }
    :eyes_wide => Features {
      brows: "",
      eyes: "M9.2 14a2.6 2.8 0 1 0 0-.1M17.6 14a2.6 2.8 0 1 0 0-.1M11.8 14v.1M20.2 14v.1",
    }
    :cheeks_puffed => Features { mouth: "M15 21h2M10.5 18.5q2.5 2.5 0 5M21.5 18.5q-2.5 2.5 0 5" }
    :lips_pursed => Features { mouth: "M14 21.5a2 2 0 1 0 0-.1" }
    :smile => Features { mouth: "M11 19.5h10q-1 4.5-5 4.5t-5-4.5" }
    :other => Features {}
  }
}

pub view FaceIcon(face: Face) {
  Features { brows, eyes, mouth, motion } = features_of(face)

  <svg class="face" viewBox="0 0 32 32" aria-hidden="true">
    <g transform={if face == :head_tilt { "rotate(22 16 16)" }}>
      <circle cx="16" cy="16" r="11.5"/>
      <path d="{brows}{eyes}{mouth}"/>
    </g>
    <path class="motion" d={motion}/>
  </svg>
}

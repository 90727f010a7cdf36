// The hands that can be stamped on a sketch. Each is centered on its palm, with its fingers up.
import ../rules/sketch { Handshape }

// A finger is a thick line. Drawing a layer in ink and then a little thinner in white leaves one
// outline round all of it. The layers go from back to front.
data Outline { palm: Str, fingers: Str, folded: Str = "", thumb: Str = "" }

const palm = "M-27-10H27V14Q27 30 13 38V52H-13V38Q-27 30-27 14Z"
const side_of_palm = "M4 52V32Q-2 22 6 10Q12-4 6-20L24-26Q36-6 32 20L28 52Z"
const four_folded = "M-27-22V0M-9-25V2M9-24V2M27-19V0"
const thumb_across = "M-26 26L-22 15L4 13"

fn outline_of(shape: Handshape) -> Outline {
  match shape {
    :flat => Outline {
      palm,
      fingers: "M-27-10V-62M-9-10V-70M9-10V-64M27-10V-48M-24 24L-46 8L-53-10",
    }
    :spread => Outline {
      palm,
      fingers: "M-25-10L-42-60M-8-10L-13-70M9-10L17-66M26-8L44-46M-24 24L-48 12L-62-2",
    }
    :claw => Outline {
      palm,
      fingers: "M-25-10L-40-44M-8-10L-13-52M9-10L16-50M26-8L42-34M-24 24L-52 12L-54-4",
      folded: "M-40-44L-33-33M-13-52L-10-38M16-50L12-36M42-34L35-25",
    }
    :fist => Outline { palm, fingers: "", folded: four_folded, thumb: thumb_across }
    :thumb => Outline { palm, fingers: "M-24 24L-48 14L-66 10", folded: four_folded }
    :point => Outline {
      palm,
      fingers: "M-27-10V-68",
      folded: "M-9-22V2M9-22V2M27-18V0",
      thumb: thumb_across,
    }
    :two => Outline {
      palm,
      fingers: "M-26-10L-38-66M-8-10L-2-72",
      folded: "M10-20V2M28-16V0",
      thumb: thumb_across,
    }
    :curved => Outline {
      palm: side_of_palm,
      fingers: "M24-26Q4-70-36-52M8-18Q-8-46-42-32M8 28Q-18 36-38 18",
    }
    :pinch => Outline {
      palm: side_of_palm,
      fingers: "M24-26L-6-49L-48-30M8-16L-10-29L-52-11M8 28L-22 22L-50 5",
    }
  }
}

pub view HandOutline(shape: Handshape) {
  outline = outline_of(shape)

  <path class="ink" d="{outline.palm}{outline.fingers}"/>
  <path class="paper palm" d={outline.palm}/>
  <path class="paper" d={outline.fingers}/>
  for layer in [outline.folded, outline.thumb] if not layer.is_empty() {
    <path class="ink" d={layer}/>
    <path class="paper" d={layer}/>
  }
}

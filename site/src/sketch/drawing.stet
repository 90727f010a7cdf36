// A sketch, at whatever size there's room for.
import ../rules/geometry { Point }
import ../rules/sketch { Backdrop, Hand, Mark, Sketch, arrowhead, whole_pad }
import ./hands { HandOutline }

pub view Drawing(sketch: Sketch, shows_whole_pad: Bool = false) {
  frame = if shows_whole_pad { whole_pad } else { sketch.frame() }

  <svg
    class="drawing"
    viewBox="{frame.left} {frame.top} {frame.size} {frame.size}"
    aria-hidden="true"
  >
    if sketch.backdrop != :blank { <path class="backdrop" d={outline_of(sketch.backdrop)}/> }
    for i, mark in sketch.marks key i { <DrawnMark mark={mark}/> }
  </svg>
}

view DrawnMark(mark: Mark) {
  match mark {
    :line(path) => <path class="pen" d={path_through(path)}/>
    :arrow(path) => <g class="arrow">
      <path d={path_through(path)}/>
      if arrowhead(path) is some(((x, y), angle)) {
        <path class="head" d="M-13 15L0-7L13 15Z" transform="translate({x} {y}) rotate({angle})"/>
      }
    </g>
    :hand(hand) => <g class="hand" transform={placement_of(hand)}>
      <HandOutline shape={hand.shape}/>
    </g>
  }
}

// The first point is given twice, so that a single tap shows as a dot.
fn path_through(points: [Point]) -> Text {
  (x, y) = points.first() else return ""
  "M{x} {y}" + points.map(point => "L{point.0} {point.1}").join("")
}

fn placement_of(hand: Hand) -> Text {
  mirror = if hand.is_mirrored { " scale(-1 1)" } else { "" }
  "translate({hand.at.0} {hand.at.1}) rotate({hand.angle}){mirror}"
}

fn outline_of(backdrop: Backdrop) -> Text {
  match backdrop {
    :blank => ""
    :body => "M200 14a58 68 0 1 0 .1 0M178 74v6M222 74v6M186 116q14 8 28 0"
      + "M176 146v22q-20 14-66 24q-42 10-50 60l-14 136M224 146v22q20 14 66 24q42 10 50 60l14 136"
      + "M112 290v98M288 290v98"
    :face => "M200 20a112 134 0 1 0 .1 0M156 132v14M244 132v14M200 160l-10 34h16M168 228q32 18 64 0"
      + "M88 136q-22 20 2 52M312 136q22 20-2 52M154 278v46q-30 24-110 40M246 278v46q30 24 110 40"
  }
}

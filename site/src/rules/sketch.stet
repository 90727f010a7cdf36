// The family's own drawing of a sign, and what each tool does to it.
import json { Json }
import ./geometry { Point, bearing, distance, passes_near, paths_meet, simplified }

// A faint outline to draw over, for a sign that's made at the face or the chest.
pub table Backdrop | label: Str {
  blank            | "Blank"
  body             | "Body"
  face             | "Face"
}

pub table Handshape | label: Str {
  flat              | "Flat hand"
  spread            | "Spread hand"
  claw              | "Bent fingers"
  fist              | "Fist"
  thumb             | "Thumb out"
  point             | "One finger"
  two               | "Two fingers"
  curved            | "Curved hand"
  pinch             | "Fingertips together"
}

// `angle` is where the fingers point, in degrees clockwise from straight up.
pub data Hand { shape: Handshape, at: Point, angle: Int = 0, is_mirrored: Bool = false }

pub type Mark = line(List<Point>) | arrow(List<Point>) | hand(Hand)

pub data Sketch { backdrop: Backdrop = :blank, marks: List<Mark> = [] }

pub Backdrop is Json
pub Handshape is Json
pub Hand is Json
pub Mark is Json
pub Sketch is Json

pub type Tool = pen | arrow | eraser | stamp(shape: Handshape, is_mirrored: Bool)

// A drag that's shorter than this is a tap with an unsteady hand.
const shortest_drag = 18.0
const eraser_reach = 12.0
const palm_radius = 45.0

pub fn Sketch.is_blank(self) -> Bool { self == Sketch {} }

// Applies one press of a tool, which followed `path`.
pub fn Sketch.draw(edit self, tool: Tool, path: [Point]) {
  start = path.first() else return
  end = path[path.size - 1]
  match tool {
    :pen => @marks.push(:line(simplified(path)))
    :arrow => if arrowhead(path) is not none { @marks.push(:arrow(simplified(path))) }
    :eraser => @marks.retain(mark => not mark.is_touched_by(path))
    :stamp(shape, is_mirrored) => {
      angle = if distance(start, end) < shortest_drag { 0 } else { bearing(start, end) }
      @marks.push(:hand(Hand { shape, at: start, angle, is_mirrored }))
    }
  }
}

// Where an arrow ends and which way it points. That goes by its last stretch and not its last two
// points, since a pen wobbles as it's lifted.
pub fn arrowhead(path: [Point]) -> (Point, Int)? {
  tip = try path.last()
  from = try path.last_where(point => distance(point, tip) >= shortest_drag)
  (tip, bearing(from, tip))
}

fn Mark.is_touched_by(self, eraser: [Point]) -> Bool {
  match self {
    :hand(hand) => passes_near(eraser, hand.at, palm_radius)
    :line(path) | :arrow(path) => paths_meet(eraser, path, eraser_reach)
  }
}

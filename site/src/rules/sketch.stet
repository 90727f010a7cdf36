// The family's own drawing of a sign, and what each tool does to it.
import json { Json }
import ./geometry { Point, bearing, distance, pad_size, passes_near, paths_meet, simplified }

// A faint outline to draw over, for a sign that's made at the face or the chest.
pub table Backdrop | label: Str {
  blank            | "Blank"
  body             | "Body"
  face             | "Face"
}

pub table Handshape | label: Str {
  flat              | "Flat hand"
  spread            | "Spread hand"
  claw              | "Bent fingers"
  fist              | "Fist"
  thumb             | "Thumb out"
  point             | "One finger"
  two               | "Two fingers"
  curved            | "Curved hand"
  pinch             | "Fingertips together"
}

// `angle` is where the fingers point, in degrees clockwise from straight up.
pub data Hand { shape: Handshape, at: Point, angle: Int = 0, is_mirrored: Bool = false }

pub type Mark = line(List<Point>) | arrow(List<Point>) | hand(Hand)

pub data Sketch { backdrop: Backdrop = :blank, marks: List<Mark> = [] }

pub Backdrop is Json
pub Handshape is Json
pub Hand is Json
pub Mark is Json
pub Sketch is Json

pub type Tool = pen | arrow | eraser | stamp(shape: Handshape, is_mirrored: Bool)

// A drag that's shorter than this is a tap with an unsteady hand.
const shortest_drag = 18.0
const eraser_reach = 12.0
const palm_radius = 45.0

// How far ink goes from a hand's center, and from a line or its arrowhead.
const hand_reach = 88
const line_reach = 25

pub fn Sketch.is_blank(self) -> Bool { self == Sketch {} }

// A backdrop isn't a drawing. Nor is a line with no points, which a backup could hold.
pub fn Sketch.has_drawing(self) -> Bool {
  @marks.any(mark => match mark {
    :line(path) | :arrow(path) => not path.is_empty()
    :hand(_) => true
  })
}

// A square part of the pad.
pub data Frame { left: Int, top: Int, size: Int }

pub const whole_pad = Frame { left: 0, top: 0, size: pad_size }

// The part that a card shows, so that a small drawing fills it. Nothing is more than doubled.
pub fn Sketch.frame(self) -> Frame {
  corners = @marks.flat_map(mark => mark.corners())
  if @backdrop != :blank or corners.is_empty() { return whole_pad }
  (left, right) = extent(corners.map(corner => corner.0))
  (top, bottom) = extent(corners.map(corner => corner.1))
  size = max(max(right - left, bottom - top), pad_size / 2)
  Frame { left: (left + right - size) / 2, top: (top + bottom - size) / 2, size }
}

// The corners of boxes that hold all of a mark's ink.
fn Mark.corners(self) -> List<(Int, Int)> {
  match self {
    :hand(hand) => box_around(hand.at, hand_reach)
    :line(path) | :arrow(path) => path.flat_map(point => box_around(point, line_reach))
  }
}

fn box_around(point: Point, reach: Int) -> List<(Int, Int)> {
  [(point.0 - reach, point.1 - reach), (point.0 + reach, point.1 + reach)]
}

fn extent(numbers: [Int]) -> (Int, Int) { (numbers.min() else 0, numbers.max() else 0) }

// Applies one press of a tool, which followed `path`.
pub fn Sketch.draw(edit self, tool: Tool, path: [Point]) {
  start = path.first() else return
  end = path[path.size - 1]
  match tool {
    :pen => @marks.push(:line(simplified(path)))
    :arrow => if arrowhead(path) is not none { @marks.push(:arrow(simplified(path))) }
    :eraser => @marks.retain(mark => not mark.is_touched_by(path))
    :stamp(shape, is_mirrored) => {
      angle = if distance(start, end) < shortest_drag { 0 } else { bearing(start, end) }
      @marks.push(:hand(Hand { shape, at: start, angle, is_mirrored }))
    }
  }
}

// Where an arrow ends and which way it points. That goes by its last stretch and not its last two
// points, since a pen wobbles as it's lifted.
pub fn arrowhead(path: [Point]) -> (Point, Int)? {
  tip = try path.last()
  from = try path.last_where(point => distance(point, tip) >= shortest_drag)
  (tip, bearing(from, tip))
}

fn Mark.is_touched_by(self, eraser: [Point]) -> Bool {
  match self {
    :hand(hand) => passes_near(eraser, hand.at, palm_radius)
    :line(path) | :arrow(path) => paths_meet(eraser, path, eraser_reach)
  }
}

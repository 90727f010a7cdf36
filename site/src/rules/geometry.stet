// Points on the sketch pad, which is a square with its origin at the top left.
import math { pi }

pub const pad_size = 400

pub type Coordinate = Int where 0 <= it <= pad_size

// A tuple is half the size of a record when it's saved, and sketches are most of what's saved.
pub type Point = (Coordinate, Coordinate)

pub fn distance(a: Point, b: Point) -> F64 { F64(a.0 - b.0).hypot(F64(a.1 - b.1)) }

// In degrees, clockwise from straight up.
pub fn bearing(from: Point, to: Point) -> Int {
  radians = F64(to.0 - from.0).atan2(F64(from.1 - to.1))
  (radians * 180.0 / pi).round().to_int_clamped(-180, 180)
}

pub fn distance_to_segment(point: Point, from: Point, to: Point) -> F64 {
  (dx, dy) = (F64(to.0 - from.0), F64(to.1 - from.1))
  (px, py) = (F64(point.0 - from.0), F64(point.1 - from.1))
  along = if from == to { 0.0 } else { ((px * dx + py * dy) / (dx * dx + dy * dy)).clamp(0.0, 1.0) }
  (px - along * dx).hypot(py - along * dy)
}

pub fn passes_near(path: [Point], point: Point, reach: F64) -> Bool {
  for i, to in path {
    if distance_to_segment(point, path[max(i - 1, 0)], to) <= reach { return true }
  }

  false
}

// Whether two lines cross, or come within `reach` of each other.
pub fn paths_meet(a: [Point], b: [Point], reach: F64) -> Bool {
  for i in 1..a.size {
    for j in 1..b.size {
      if divides(a[i - 1], a[i], b[j - 1], b[j]) and divides(b[j - 1], b[j], a[i - 1], a[i]) {
        return true
      }
    }
  }

  a.any(point => passes_near(b, point, reach)) or b.any(point => passes_near(a, point, reach))
}

// Whether two points are on opposite sides of the line through `from` and `to`.
fn divides(from: Point, to: Point, one: Point, other: Point) -> Bool {
  side_of(from, to, one) * side_of(from, to, other) < 0
}

fn side_of(from: Point, to: Point, point: Point) -> Int {
  (to.0 - from.0) * (point.1 - from.1) - (to.1 - from.1) * (point.0 - from.0)
}

// Drops the points that a line can do without, and strays no more than one unit from any of them.
pub fn simplified(path: [Point]) -> List<Point> {
  var kept = List<Point>(), anchor = 0
  for i, point in path {
    if i == 0 or i == path.size - 1 or not is_straight(path[anchor..i + 2]) {
      kept.push(point)
      anchor = i
    }
  }

  kept
}

fn is_straight(path: [Point]) -> Bool {
  path.all(point => distance_to_segment(point, path[0], path[path.size - 1]) <= 1.0)
}

expect bearing((10, 10), (10, 0)) == 0 and bearing((10, 10), (0, 10)) == -90
expect simplified([(0, 0), (5, 0), (9, 0), (9, 5), (9, 9)]) == [(0, 0), (9, 0), (9, 9)]
expect simplified([(0, 0), (20, 0), (10, 0)]) == [(0, 0), (20, 0), (10, 0)]

test "a simplified line still passes by every point" (path: List<Point>) {
  for point in path { expect passes_near(simplified(path), point, 1.001) }
}

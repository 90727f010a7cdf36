fn drawn(tool: Tool, path: [Point]) -> List<Mark> {
  var sketch = Sketch {}
  sketch.draw(tool, path)
  sketch.marks
}

test "a tap leaves a dot or an upright hand, but no arrow" {
  tap: List<Point> = [(50, 50), (53, 52)]
  expect drawn(:pen, tap) == [:line(tap)]
  expect drawn(:stamp(:fist, false), tap) == [:hand(Hand { shape: :fist, at: (50, 50) })]
  expect drawn(:arrow, tap).is_empty()
}

test "a hand stays where it was pressed, and points where it was dragged" {
  expect drawn(:stamp(:flat, true), [(50, 50), (90, 10), (150, 50)])
    == [:hand(Hand { shape: :flat, at: (50, 50), angle: 90, is_mirrored: true })]
}

expect arrowhead([(0, 100), (100, 100), (100, 102)]) == ((100, 102), 91)

test "the eraser takes only what it touches, even between a line's points" {
  var sketch = Sketch {}
  sketch.draw(:pen, [(0, 100), (400, 100)])
  sketch.draw(:pen, [(0, 300), (400, 300)])
  sketch.draw(:stamp(:fist, false), [(200, 200)])
  sketch.draw(:eraser, [(200, 105)])
  expect sketch.marks.size == 2 and sketch.marks[0] == :line([(0, 300), (400, 300)])
  sketch.draw(:eraser, [(100, 210), (300, 210)])
  expect sketch.marks == [:line([(0, 300), (400, 300)])]
}

test "one quick swipe across a straight line erases it" {
  var sketch = Sketch { marks: [:line([(0, 100), (400, 100)])] }
  sketch.draw(:eraser, [(200, 0), (200, 50)])
  expect sketch.marks.size == 1
  sketch.draw(:eraser, [(200, 0), (200, 200)])
  expect sketch.is_blank()
}

test "a card closes in on a small drawing, unless it's drawn over an outline" {
  wide = Sketch { marks: [:line([(50, 100), (300, 120)])] }
  expect wide.frame() == Frame { left: 25, top: -40, size: 300 }
  expect Sketch { marks: [:line([(100, 100)])] }.frame() == Frame { left: 0, top: 0, size: 200 }
  expect Sketch { ..wide, backdrop: :body }.frame() == whole_pad
}

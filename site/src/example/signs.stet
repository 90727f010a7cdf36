// The signs of the example book. They're rough sketches of common American Sign Language, there to
// show what the page can do, and none of them is in a book that a family starts for itself.
import ../rules/geometry { Point }
import ../rules/sketch { Backdrop, Hand, Handshape, Mark, Sketch }

pub data ExampleSign { label: Text, meaning: Text, note: Text, sketch: Sketch }

fn hand(shape: Handshape, at: Point, angle: Int = 0) -> Mark { :hand(Hand { shape, at, angle }) }

fn other_hand(shape: Handshape, at: Point, angle: Int = 0) -> Mark {
  :hand(Hand { shape, at, angle, is_mirrored: true })
}

fn arrow(corners: List<Point>) -> Mark { :arrow(rounded(rounded(corners))) }

// Cuts each corner off a line, so that a few points make a curve.
fn rounded(path: [Point]) -> List<Point> {
  var points: List<Point> = [path[0]]
  for i in 1..path.size - 1 {
    points.push(quarter_way(path[i], path[i - 1]))
    points.push(quarter_way(path[i], path[i + 1]))
  }

  points + [path[path.size - 1]]
}

fn quarter_way(from: Point, to: Point) -> Point {
  ((3 * from.0 + to.0) / 4, (3 * from.1 + to.1) / 4)
}

fn sketch(backdrop: Backdrop, marks: List<Mark>) -> Sketch { Sketch { backdrop, marks } }

pub fn example_signs() -> List<ExampleSign> {
  [
    ExampleSign {
      label: "YOU",
      meaning: "you",
      note: "Point at the person you're talking to.",
      sketch: sketch(:body, [hand(:point, (190, 290), angle: 90), arrow([(288, 263), (380, 263)])]),
    },
    ExampleSign {
      label: "YOUR",
      meaning: "your",
      note: "Flat hand, fingers up. Push your palm toward the person.",
      sketch: sketch(:body, [hand(:flat, (190, 280)), arrow([(255, 275), (375, 305)])]),
    },
    ExampleSign {
      label: "WANT",
      meaning: "want",
      note: "Palms up, fingers bent. Pull both hands in toward you.",
      sketch: sketch(:body, [
        hand(:claw, (95, 325), angle: 195),
        other_hand(:claw, (305, 325), angle: 165),
        arrow([(120, 258), (160, 200)]),
        arrow([(280, 258), (240, 200)]),
      ]),
    },
    ExampleSign {
      label: "MORE",
      meaning: "more",
      note: "Bunch the fingertips of each hand, and tap them together twice.",
      sketch: sketch(:blank, [
        other_hand(:pinch, (125, 240)),
        hand(:pinch, (275, 240)),
        arrow([(60, 130), (165, 130)]),
        arrow([(340, 130), (235, 130)]),
      ]),
    },
    ExampleSign {
      label: "MILK",
      meaning: "milk",
      note: "Squeeze one open hand into a fist, twice.",
      sketch: sketch(:blank, [
        hand(:curved, (105, 250)),
        hand(:fist, (300, 250)),
        arrow([(105, 150), (145, 112), (200, 98), (255, 118), (295, 175)]),
      ]),
    },
    ExampleSign {
      label: "EAT",
      meaning: "eat",
      note: "Bunch your fingertips, and tap them to your lips.",
      sketch: sketch(:face, [hand(:pinch, (275, 262)), arrow([(385, 200), (330, 228)])]),
    },
    ExampleSign {
      label: "FINISH",
      meaning: "all done",
      note: "Open hands, palms toward you. Flick them round to face out.",
      sketch: sketch(:body, [
        other_hand(:spread, (110, 300), angle: -20),
        hand(:spread, (290, 300), angle: 20),
        arrow([(130, 195), (100, 168), (62, 166), (26, 196)]),
        arrow([(270, 195), (300, 168), (338, 166), (374, 196)]),
      ]),
    },
    ExampleSign {
      label: "WHERE",
      meaning: "where",
      note: "Hold up one finger, and wag it from side to side.",
      sketch: sketch(:blank, [
        hand(:point, (222, 245)),
        arrow([(170, 135), (125, 140), (80, 165)]),
        arrow([(220, 135), (265, 140), (310, 165)]),
      ]),
    },
    ExampleSign {
      label: "BOOK",
      meaning: "book",
      note: "Palms together, then open them like a book.",
      sketch: sketch(:blank, [
        hand(:flat, (148, 260), angle: -18),
        other_hand(:flat, (252, 260), angle: 18),
        arrow([(182, 150), (150, 112), (105, 104), (58, 135)]),
        arrow([(218, 150), (250, 112), (295, 104), (342, 135)]),
      ]),
    },
    ExampleSign {
      label: "PLEASE",
      meaning: "please",
      note: "Rub a flat hand in a circle on your chest.",
      sketch: sketch(:body, [
        other_hand(:flat, (205, 290), angle: -75),
        arrow([
          (150, 212), (200, 198), (256, 214), (290, 258), (292, 316), (256, 362), (200, 378),
          (145, 362),
        ]),
      ]),
    },
    ExampleSign {
      label: "THANK-YOU",
      meaning: "thank you",
      note: "Fingertips at your chin, then move the hand out toward the person.",
      sketch: sketch(:face, [hand(:flat, (200, 335)), arrow([(262, 272), (322, 280), (372, 328)])]),
    },
  ]
}

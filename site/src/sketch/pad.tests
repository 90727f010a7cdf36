import random
import test_tabs { BrowserTab, css }
import ../rules/samples { book_of }
import ../steps { open_with, saved_book }

with test_tabs

const pad = css(".surface")

fn sketching() -> BrowserTab {
  tab = open_with(book_of(["MILK"]))
  tab.click("Sketch and describe MILK")
  tab
}

// Drags between two points, which are given in the pad's own units.
fn drag(tab: BrowserTab, from: (F64, F64), to: (F64, F64)) {
  scale = tab.bounding_box(pad).width / 400.0
  tab.point_at(pad, from.0 * scale, from.1 * scale)
  tab.pointer_down()
  tab.point_at(pad, to.0 * scale, to.1 * scale)
  tab.pointer_up()
}

test "lines, arrows and hands are printed where they were drawn" {
  tab = sketching()
  drag(tab, (40.0, 80.0), (200.0, 120.0))
  tab.click("Arrow")
  drag(tab, (300.0, 100.0), (300.0, 300.0))
  tab.click("Fist")
  tab.click("Other hand")
  drag(tab, (100.0, 300.0), (200.0, 300.0))
  tab.click("Face")
  tab.reload()
  expect tab.attribute(css(".tile .pen"), "d") == "M40 80L40 80L200 120"
  expect tab.attribute(css(".tile .head"), "transform") == "translate(300 300) rotate(180)"
  expect tab.attribute(css(".tile .hand"), "transform")
    == "translate(100 300) rotate(90) scale(-1 1)"
  expect tab.count(css(".tile .backdrop")) == 1
}

test "erasing and clearing can be undone" {
  tab = sketching()
  drag(tab, (40.0, 80.0), (360.0, 80.0))
  drag(tab, (40.0, 280.0), (360.0, 280.0))
  tab.click("Eraser")
  drag(tab, (200.0, 20.0), (200.0, 140.0))
  expect tab.attribute(css(".surface .pen"), "d") == "M40 280L40 280L360 280"
  tab.click("Clear the sketch")
  expect tab.count(css(".surface .pen")) == 0
  tab.click("Undo the last mark")
  tab.click("Undo the last mark")
  expect tab.count(css(".surface .pen")) == 2
}

test "a second finger draws nothing, and an interrupted stroke is dropped" {
  tab = sketching()
  tab.finger_down(pad, 50.0, 50.0)
  tab.finger_down(pad, 200.0, 200.0, finger: 2)
  tab.finger_up(finger: 2)
  tab.finger_move(pad, 150.0, 50.0)
  tab.finger_up()
  expect tab.count(css(".surface .pen")) == 1

  tab.finger_down(pad, 50.0, 250.0)
  tab.finger_move(pad, 150.0, 250.0)
  expect tab.count(css(".surface .pen")) == 2
  tab.cancel_touch()
  expect tab.count(css(".surface .pen")) == 1
}

test "a line can be drawn with only a keyboard" {
  tab = sketching()
  tab.press_in("Other hand", "tab")
  expect tab.is_focused(pad)
  for key in ["up", "space", "right", "right", "shift+right", "enter"] { tab.press(key) }
  expect tab.attribute(css(".tile .pen"), "d") == "M200 190L200 190L222 190"
  expect tab.is_visible(css(".surface .cursor"))
}

test "each tool does just the same by keys as by a pointer that takes the same path" {
  set_time_limit(2m)
  seed = each(0..4)
  tool = ["Pen", "Arrow", "Eraser", "Fist"][seed]
  var rng = random.new(seed)
  var keys: List<Text> = ["right", "right"]
  for _ in 0..5 { keys.push(["right", "up", "down"][rng.below(3)]) }

  var results = List<Sketch>()
  for is_by_keys in [false, true] {
    tab = sketching()
    drag(tab, (210.0, 100.0), (210.0, 300.0))
    before = saved_book(tab)
    tab.click(tool)
    if is_by_keys {
      tab.press_in(pad, "space")
      for key in keys { tab.press(key) }

      // Leaving the pad lifts the tool too.
      tab.press(if seed % 2 == 0 { "space" } else { "tab" })
    } else {
      scale = tab.bounding_box(pad).width / 400.0
      var x = 200.0, y = 200.0
      tab.point_at(pad, x * scale, y * scale)
      tab.pointer_down()
      for key in keys {
        if key == "right" { x += 10.0 } else if key == "up" { y -= 10.0 } else { y += 10.0 }
        tab.point_at(pad, x * scale, y * scale)
      }

      tab.pointer_up()
    }

    expect saved_book(tab) != before
    results.push(saved_book(tab).signs.values()[0].sketch)
    tab.close()
  }

  expect results[0] == results[1]
}

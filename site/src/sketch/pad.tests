import test_tabs { BrowserTab, css }
import ../rules/samples { book_of }
import ../steps { open_with }

with test_tabs

const pad = css(".surface")

fn sketching() -> BrowserTab {
  tab = open_with(book_of(["MILK"]))
  tab.click("Sketch and describe MILK")
  tab
}

// Drags between two points, which are given in the pad's own units.
fn drag(tab: BrowserTab, from: (F64, F64), to: (F64, F64)) {
  scale = tab.bounding_box(pad).width / 400.0
  tab.point_at(pad, from.0 * scale, from.1 * scale)
  tab.pointer_down()
  tab.point_at(pad, to.0 * scale, to.1 * scale)
  tab.pointer_up()
}

test "lines, arrows and hands are printed where they were drawn" {
  tab = sketching()
  drag(tab, (40.0, 80.0), (200.0, 120.0))
  tab.click("Arrow")
  drag(tab, (300.0, 100.0), (300.0, 300.0))
  tab.click("Fist")
  tab.click("Other hand")
  drag(tab, (100.0, 300.0), (200.0, 300.0))
  tab.click("Face")
  tab.reload()
  expect tab.attribute(css(".tile .pen"), "d") == "M40 80L40 80L200 120"
  expect tab.attribute(css(".tile .head"), "transform") == "translate(300 300) rotate(180)"
  expect tab.attribute(css(".tile .hand"), "transform")
    == "translate(100 300) rotate(90) scale(-1 1)"
  expect tab.count(css(".tile .backdrop")) == 1
}

test "erasing and clearing can be undone" {
  tab = sketching()
  drag(tab, (40.0, 80.0), (360.0, 80.0))
  drag(tab, (40.0, 280.0), (360.0, 280.0))
  tab.click("Eraser")
  drag(tab, (200.0, 20.0), (200.0, 140.0))
  expect tab.attribute(css(".surface .pen"), "d") == "M40 280L40 280L360 280"
  tab.click("Clear the sketch")
  expect tab.count(css(".surface .pen")) == 0
  tab.click("Undo the last mark")
  tab.click("Undo the last mark")
  expect tab.count(css(".surface .pen")) == 2
}

test "a second finger draws nothing, and an interrupted stroke is dropped" {
  tab = sketching()
  tab.finger_down(pad, 50.0, 50.0)
  tab.finger_down(pad, 200.0, 200.0, finger: 2)
  tab.finger_up(finger: 2)
  tab.finger_move(pad, 150.0, 50.0)
  tab.finger_up()
  expect tab.count(css(".surface .pen")) == 1

  tab.finger_down(pad, 50.0, 250.0)
  tab.finger_move(pad, 150.0, 250.0)
  expect tab.count(css(".surface .pen")) == 2
  tab.cancel_touch()
  expect tab.count(css(".surface .pen")) == 1
}

test "a line can be drawn with only a keyboard" {
  tab = sketching()
  tab.press_in("Other hand", "tab")
  expect tab.is_focused(pad)
  for key in ["up", "space", "right", "right", "shift+right", "enter"] { tab.press(key) }
  expect tab.attribute(css(".tile .pen"), "d") == "M200 190L200 190L222 190"
  expect tab.is_visible(css(".surface .cursor"))
}

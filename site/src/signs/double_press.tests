// Opening a sign changes nothing, even by a double click or a double tap.
import test_tabs { BrowserTab, css, open_blank_tab, role, wait }
import ../example/lessons { example_book }
import ../rules/book { Book }
import ../rules/samples { book_of }
import ../steps { reload_with, saved_book, show }

with test_tabs

const pad = css(".surface")

type Device = laptop | phone

fn open_on(device: Device, book: Book) -> BrowserTab {
  tab = open_blank_tab()
  if device == :phone { tab.add_touch_screen() }
  if device == :phone { tab.resize(390, 844) } else { tab.resize(1366, 768) }
  tab.visit("/")
  reload_with(tab, book)
  tab
}

// A finger doesn't come down in quite the same place twice.
fn press_twice(tab: BrowserTab, device: Device, label: Str) {
  card = "Sketch and describe {label}"
  if device == :laptop { return tab.double_click(card) }
  tab.focus(card)
  box = tab.bounding_box(card)
  tab.tap(card)
  wait(200ms)
  dialog = tab.bounding_box(css("dialog"))
  (x, y) = (box.x + box.width / 2.0 + 9.0, box.y + box.height / 2.0 - 7.0)
  tab.finger_down(css("dialog"), x - dialog.x, y - dialog.y)
  tab.finger_up()
}

test "a double press on a card draws nothing, and a separate press on the pad makes a dot" {
  (device, label) = each((Device.laptop, "MILK"), (Device.phone, "WANT"))
  book = book_of(["YOU WANT MORE MILK"])
  tab = open_on(device, book)
  press_twice(tab, device, label)
  expect tab.is_visible(role(:dialog, "The sign {label}")) and saved_book(tab) == book
  wait(1s)
  if device == :phone { tab.tap(pad) } else { tab.click(pad) }
  expect saved_book(tab).signs.values().sum(sign => sign.sketch.marks.size) == 1
}

fn expect_each_sign_just_opens(device: Device, book: Book) {
  tab = open_on(device, book)
  show(tab, "Our signs")
  for _, sign in book.signs {
    wait(1s)
    press_twice(tab, device, sign.label)
    expect tab.is_visible(role(:dialog, "The sign {sign.label}")) and saved_book(tab) == book
    tab.press("escape")
  }
}

test "a double click on any of the example's signs changes nothing" {
  set_time_limit(2m)
  expect_each_sign_just_opens(:laptop, example_book())
}

// The cards fill the window, so some card is under each part of the dialog, and some are beside it.
test "wherever a card is, a double press just opens it" {
  set_time_limit(3m)
  (device, count) = each((Device.laptop, 32), (Device.phone, 12))
  var book = book_of([List.filled_by(count, i => "S{i}").join(" ")])
  for _, edit sign in book.signs { sign.sketch.draw(:pen, [(100, 100), (300, 300)]) }
  expect_each_sign_just_opens(device, book)
}

test "a press that's soon after, but somewhere else, draws, and so does a double click on the pad" {
  tab = open_on(:laptop, book_of(["YOU WANT MORE MILK"]))
  tab.click("Sketch and describe MILK")
  tab.point_at(pad, 350.0, 350.0)
  tab.double_click(pad)
  expect tab.count(css(".surface .pen")) == 2
}

test "the keyboard works in a dialog that a double click opened" {
  tab = open_on(:laptop, book_of(["YOU WANT MORE MILK"]))
  tab.double_click("Sketch and describe MILK")
  for key in ["space", "right", "space"] { tab.press_in(pad, key) }
  tab.press_in("Done", "enter")
  expect tab.count(css(".tile .pen")) == 1 and not tab.is_visible(css("dialog"))
}

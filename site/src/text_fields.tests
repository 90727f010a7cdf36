// The keyboard's undo and redo in a text field are the browser's own.
import test_tabs { BrowserTab, css, open_tab }
import ./steps { open_sheet, saved_book }

with test_tabs

const title = "Sheet title"

fn titles(tab: BrowserTab) -> List<Text> { saved_book(tab).sheets.map(sheet => sheet.title) }

test "the keyboard's redo doesn't put one sheet's title into another's" {
  set_time_limit(2m)
  (redo, stays_on_bath) = (each("ctrl+shift+z", "ctrl+y"), each(false, true))
  tab = open_tab("/")
  tab.click("Start our own book")
  tab.type(title, "Meals")
  tab.press("ctrl+z")
  expect tab.value(title) == ""
  tab.press(redo)
  expect tab.value(title) == "Meals"
  tab.click("New sheet")
  expect tab.is_focused(title)
  tab.type(title, "Bath")
  if stays_on_bath { tab.press("ctrl+z") } else { open_sheet(tab, "Meals") }
  tab.click(title)
  for key in ["ctrl+z", redo] { tab.press(key) }
  expect titles(tab) == ["Meals", "Bath"]
  tab.reload()
  expect tab.texts(css(".sheet-name")) == ["Meals", "Bath"]
}

// The worked example in README.md, step by step. Change the two together.
import test_tabs { css, open_tab }
import ./paper/measuring { expect_pages_fit, printed_cues }
import ./steps { add_cue, add_signs, headings, printed_phrases, reminded, show, strip }

with test_tabs

test "README.md's first sheet comes out as it says, in both versions" {
  set_time_limit(2m)
  tab = open_tab("/")
  tab.click("Start our own book")
  tab.type("Sheet title", "Snack time")
  add_signs(tab, 1, "YOU WANT MILK")
  tab.type("Translation of phrase 1", "Do you want milk?")
  add_cue(tab, 1, "Eyebrows raised")
  for label in ["YOU", "WANT"] { tab.click("{label} is learned") }
  tab.click("Sketch and describe MILK")
  tab.type("Reminder of how to sign it", "Squeeze a fist twice")
  tab.click("Done")
  show(tab, "Both")

  expect tab.is_enabled("Print 2 pages")
  expect tab.texts(css(".page header")) == ["Snack time Full sheet", "Snack time Practice sheet"]
  expect headings(tab) == ["1 Do you want milk?", "1 Do you want milk?"]
  expect printed_phrases(tab) == ["YOU WANT MILK", "gap WANT gap"]
  expect printed_cues(tab) == ["Eyebrows raised: YOU WANT MILK", "Eyebrows raised: gap WANT gap"]
  expect reminded(tab) == "MILK gap" and tab.count(css(".empty-card")) == 1
  expect tab.texts(css(".help")) == List.filled(2, Text("New sign Squeeze a fist twice"))
  expect_pages_fit(tab)

  tab.click("New sheet")
  add_signs(tab, 1, "BATH TIME")
  show(tab, "Full sheet")
  expect strip(tab) == "MILK YOU WANT"
}

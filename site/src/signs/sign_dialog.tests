import random
import test_tabs { css, open_tab, role }
import ../rules/samples { book_of }
import ../rules/sketch { Backdrop }
import ../steps { add_signs, open_with, printed, reminded, saved_book }

with test_tabs

test "a sign's note is printed once, and its meaning under every card" {
  tab = open_with(book_of(["MORE MILK"]))
  tab.click("Sketch and describe MORE")
  tab.type("Meaning, to print under the card", "some more")
  tab.type("Reminder of how to sign it", "Tap the fingertips")
  tab.press("escape")
  add_signs(tab, 1, "MORE")
  expect tab.texts(css(".help p")) == ["Tap the fingertips"]
  expect tab.texts(css(".meaning")) == ["some more", "some more"]
}

test "a learned sign loses its reminder, and gets it back if it's forgotten" {
  tab = open_with(book_of(["MORE MILK"]))
  tab.click("MORE is learned")
  expect reminded(tab) == "MILK"
  tab.click("Sketch and describe MORE")
  expect tab.is_checked("We've learned this sign")
  tab.click("We've learned this sign")
  tab.click("Done")
  expect reminded(tab) == "MORE MILK"
}

test "removing a sign's first card hands its reminder to the next" {
  tab = open_with(book_of(["MORE,MILK MORE"]))
  expect reminded(tab) == "MORE MILK"
  tab.click("Remove phrase 1")
  expect reminded(tab) == "MILK MORE"
}

test "a label that can't be used is explained, and the old one stays" {
  tab = open_with(book_of(["MLIK MORE"]))
  tab.click("Sketch and describe MLIK")
  tab.type("Teacher's label", "more")
  tab.click("Done")
  expect tab.texts(role(:alert)) == ["Another sign has that label. For now it's still MLIK."]
  tab.press("escape")
  expect printed(tab) == "MLIK MORE"

  tab.click("Sketch and describe MLIK")
  tab.type("Teacher's label", "MILK")
  tab.press("escape")
  expect printed(tab) == "MILK MORE"
}

test "a label can't look like another sign's, or be invisible" {
  tab = open_with(book_of(["DON'T GO"]))
  tab.click("Sketch and describe GO")
  tab.type("Teacher's label", "DON’T")
  expect tab.texts(role(:alert)) == ["Another sign has that label. For now it's still GO."]
  tab.type("Teacher's label", "\u{200b}")
  expect tab.texts(role(:alert)) == ["A sign needs a label. For now it's still GO."]
  tab.press("escape")
  expect printed(tab) == "DON'T GO"
}

type Edit = label | meaning | note | learned | sketch | undo_mark | reopen

// A run takes some seconds, so the seeds are listed and not generated.
test "with a sign open in two tabs, each step changes only what it's about" {
  set_time_limit(3m)
  var rng = random.new(each(0..4))
  book = book_of(["A"])
  tabs = [open_with(book), open_tab("/")]
  for tab in tabs { tab.click("Sketch and describe A") }

  // Each tab's own changes to the sketch, with the outline before and after each.
  var own_changes = List.filled(2, List<(Backdrop, Backdrop)>())
  var sign = copy book.signs.values()[0]
  for step in 0..40 {
    turn = rng.below(2)
    tab = tabs[turn]
    match Edit.all[rng.below(Edit.all.size)] {
      :label => {
        sign.label = "L{step}"
        tab.type("Teacher's label", sign.label)
        tab.press("tab")
      }
      :meaning => {
        sign.meaning = "m{step}"
        tab.type("Meaning, to print under the card", sign.meaning)
      }
      :note => {
        sign.note = "n{step}"
        tab.type("Reminder of how to sign it", sign.note)
      }
      :learned => {
        sign.is_learned = not sign.is_learned
        tab.click("We've learned this sign")
      }
      :sketch => {
        backdrop = Backdrop.all.filter(other => other != sign.sketch.backdrop)[rng.below(2)]
        own_changes[turn].push((sign.sketch.backdrop, backdrop))
        sign.sketch.backdrop = backdrop
        tab.click(backdrop.label)
        expect tab.is_enabled("Undo the last mark")
      }
      :undo_mark => if tab.is_enabled("Undo the last mark") {
        (before, after) = own_changes[turn].pop() else panic("this tab has nothing to undo")
        expect sign.sketch.backdrop == after
        sign.sketch.backdrop = before
        tab.click("Undo the last mark")
      }
      :reopen => {
        tab.click("Done")
        tab.click(css(".sign-card .open"))
      }
    }

    expect saved_book(tab).signs.values() == [sign]
    for each_tab in tabs { expect each_tab.value("Teacher's label") == sign.label }
  }
}

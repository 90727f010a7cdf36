import test_tabs { css, role }
import ../rules/samples { book_of }
import ../steps { add_signs, cards, open_blank, open_with, reminded, saved_labels, show }

with test_tabs

test "labels become cards in the order typed, and are still there after a reload" {
  tab = open_blank()
  tab.type("Sheet title", "Snack time")
  add_signs(tab, 1, "MILK YOU")
  add_signs(tab, 1, " want  milk ")
  tab.type("Translation of phrase 1", "Do you want milk?")
  expect tab.value("Signs to add to phrase 1") == ""
  tab.reload()
  expect cards(tab) == "MILK YOU want MILK"
  expect tab.value("Sheet title") == "Snack time"
  expect tab.value("Translation of phrase 1") == "Do you want milk?"
}

test "a question mark makes no second sign, and no facial cue" {
  tab = open_blank()
  add_signs(tab, 1, "YOU TIRED YOU?")
  expect cards(tab) == "YOU TIRED YOU" and reminded(tab) == "YOU TIRED"
  expect tab.count(css(".page .bar")) == 0
  expect saved_labels(tab) == ["YOU", "TIRED"]
}

test "a learned sign gets no reminder for its punctuation, and other marks stay" {
  tab = open_blank()
  add_signs(tab, 1, "MILK")
  tab.click("MILK is learned")
  tab.click("Add a phrase")
  add_signs(tab, 2, "WANT milk?! , CL:3 AGAIN++ fs-A.J.")
  expect cards(tab) == "MILK WANT MILK CL:3 AGAIN++ fs-A.J"
  expect reminded(tab) == "WANT CL:3 AGAIN++ fs-A.J"
}

test "curly apostrophes and other hyphens make no second sign" {
  tab = open_blank()
  add_signs(tab, 1, "DON'T")
  tab.click("DON'T is learned")
  add_signs(tab, 1, "DON’T don‘t THANK-YOU")
  add_signs(tab, 1, "THANK\u{2011}YOU")
  expect cards(tab) == "DON'T DON'T DON'T THANK-YOU THANK-YOU"
  expect reminded(tab) == "THANK-YOU" and tab.count(css(".slot:nth-child(4) .reminder")) == 1
  expect saved_labels(tab) == ["DON'T", "THANK-YOU"]
}

test "an ellipsis or an invisible character makes no sign" {
  tab = open_blank()
  add_signs(tab, 1, "MILK")
  tab.click("MILK is learned")
  tab.click("Add a phrase")
  for typed in ["WANT MILK… …", "MILK\u{200b}", "MILK?\u{200b}", "\u{200b}"] {
    add_signs(tab, 2, typed)
  }

  expect cards(tab) == "MILK WANT MILK MILK MILK" and reminded(tab) == "WANT"
  expect saved_labels(tab) == ["MILK", "WANT"]
}

test "a label that ends in a period is given in its own field, and can then be typed" {
  tab = open_blank()
  add_signs(tab, 1, "A.M.")
  tab.click("Sketch and describe A.M")
  tab.type("Teacher's label", "A.M.")
  tab.click("Done")
  add_signs(tab, 1, "a.m.")
  expect cards(tab) == "A.M. A.M." and saved_labels(tab) == ["A.M."]
}

test "a translation never makes signs, and signs never make a translation" {
  tab = open_blank()
  tab.type("Translation of phrase 1", "More milk")
  tab.click("Add a phrase")
  expect tab.is_focused("Signs to add to phrase 2")
  add_signs(tab, 2, "EAT")
  expect cards(tab) == "EAT"
  expect tab.value("Translation of phrase 2") == ""
}

test "only the family's own signs are suggested, and only a pick uses one" {
  tab = open_blank()
  add_signs(tab, 1, "MILKSHAKE MORE MILK")
  tab.type("Signs to add to phrase 1", "YOU mi")
  expect tab.texts(css("[role=listbox] [role=option]")) == ["MILK", "MILKSHAKE"]
  tab.click(role(:option, "MILK"))
  add_signs(tab, 1, "MO")
  expect cards(tab) == "MILKSHAKE MORE MILK YOU MILK MO"
}

test "cards and phrases can be removed" {
  tab = open_blank()
  add_signs(tab, 1, "A B C")
  tab.click("Add a phrase")
  add_signs(tab, 2, "D")
  tab.click("Remove B")
  expect cards(tab) == "A C D"
  tab.click("Remove phrase 1")
  expect cards(tab) == "D"
  expect tab.texts(css(".phrase-number")) == ["1"]
}

test "cards and phrases are put in order by their handles" {
  tab = open_blank()
  add_signs(tab, 1, "A B C")
  tab.click("Add a phrase")
  add_signs(tab, 2, "D")
  tab.focus("Move A")
  for key in ["space", "right", "right", "space"] { tab.press(key) }
  expect cards(tab) == "B C A D"
  tab.focus("Move phrase 2")
  for key in ["space", "up", "space"] { tab.press(key) }
  tab.reload()
  expect cards(tab) == "D B C A"
}

test "a card that's added to a long phrase is scrolled into sight" {
  tab = open_blank()
  add_signs(tab, 1, "A B C D E F G H I")
  (card, track) = (tab.bounding_box("Remove I"), tab.bounding_box(css(".track")))
  expect card.x + card.width <= track.x + track.width
}

test "a card is moved by dragging it, and that doesn't open it" {
  tab = open_blank()
  add_signs(tab, 1, "A B C")
  tab.drag("Sketch and describe C", "Move A")
  expect cards(tab) == "C A B" and tab.count(css("dialog")) == 0
}

test "labels that aren't added yet are still there after a look at our signs" {
  tab = open_blank()
  tab.type("Signs to add to phrase 1", "YOU WANT")
  show(tab, "Our signs")
  show(tab, "Sheets")
  expect tab.value("Signs to add to phrase 1") == "YOU WANT"
}

type Errand = our_signs | earlier_sheet | new_sheet | sign_dialog | practice

test "every field of the editor keeps what was typed in it during any errand" {
  var book = book_of(["A", "B,C"])
  book.sheets[0].title = "Earlier"
  tab = open_with(book)
  fields = [
    "Sheet title",
    "Translation of phrase 1",
    "Signs to add to phrase 1",
    "Translation of phrase 2",
    "Signs to add to phrase 2",
  ]
  for i, field in fields { tab.type(field, "X{i}") }
  (away, back) = match each(Errand.all) {
    :our_signs => (role(:tab, "Our signs"), role(:tab, "Sheets"))
    :earlier_sheet => (role(:button, "Earlier"), role(:button, "X0"))
    :new_sheet => (role(:button, "New sheet"), role(:button, "X0"))
    :sign_dialog => (role(:button, "Sketch and describe B"), role(:button, "Done"))
    :practice => (role(:tab, "Practice"), role(:tab, "Full sheet"))
  }

  tab.click(away)
  tab.click(back)
  for i, field in fields { expect tab.value(field) == "X{i}" }
  expect cards(tab) == "B C"
}

test "a new phrase doesn't get what was typed for one that was undone" {
  tab = open_blank()
  tab.click("Add a phrase")
  tab.type("Signs to add to phrase 2", "YOU")
  tab.click("Undo")
  tab.click("Add a phrase")
  expect tab.value("Signs to add to phrase 2") == ""
}

test "at most eight labels are suggested, shortest first" {
  tab = open_with(book_of([List.filled_by(10, i => "A" + "B".repeat(9 - i)).join(" ")]))
  tab.type("Signs to add to phrase 1", "a")
  expect tab.texts(css("[role=listbox] [role=option]"))
    == ["A", "AB", "ABB", "ABBB", "ABBBB", "ABBBBB", "ABBBBBB", "ABBBBBBB"]
}

// Tabs share one book, and none saves over work from another that it hasn't shown.
import json
import random
import test_tabs { BrowserTab, css, open_tab, wait }
import ../example/lessons { example_book }
import ../rules/book { Book, read_book }
import ../rules/samples { book_of, labels }
import ../rules/sign { Sign }
import ../steps {
  add_signs, cards, download_backup, open_backup, open_blank, open_with, restore_backup, saved_book,
}

with test_tabs

fn one_sheet(title: Str, signs: Str) -> Book {
  var book = book_of([signs])
  book.sheets[0].title = title
  book
}

fn add_bath(tab: BrowserTab) {
  tab.click("New sheet")
  tab.type("Sheet title", "Bath")
  add_signs(tab, 1, "DUCK WHERE")
}

fn add_with_no_room(tab: BrowserTab, signs: Str) {
  tab.set_storage_full(true)
  add_signs(tab, 1, signs)
  tab.set_storage_full(false)
  expect tab.has_text(css(".trouble"), "couldn't save")
}

fn saved_sheets(tab: BrowserTab) -> List<Text> {
  book = saved_book(tab)
  book.sheets.map(sheet => "{sheet.title}: {labels(book, sheet.signs())}")
}

fn warning(tab: BrowserTab) -> Text { tab.texts(css(".trouble")).join(" ") }

const meals_and_bath: List<Text> = ["Meals: YOU WANT MILK", "Bath: DUCK WHERE"]

test "two tabs share one book, and neither can undo the other's work" {
  one = open_blank()
  other = open_tab("/")
  add_signs(one, 1, "A")
  add_signs(other, 1, "B")
  expect cards(one) == "A B" and cards(other) == "A B"
  expect one.is_disabled("Undo") and other.is_enabled("Undo")
}

test "undoing a backup that was too large to keep doesn't erase another tab's sheet" {
  set_time_limit(2m)
  var large = one_sheet("Large", "GO")
  large.signs[large.next_id] = Sign {
    id: large.next_id,
    label: "LONG",
    note: "x".repeat(6_000_000),
  }

  large.next_id += 1
  (a, b) = (open_with(one_sheet("Meals", "YOU WANT MILK")), open_tab("/"))
  restore_backup(a, json.encode(large))
  expect warning(a).contains("couldn't save") and not warning(a).contains("another tab")

  add_bath(b)
  expect cards(a) == "GO"
  expect read_book(download_backup(a)) == large
  for (button, shown) in [("Undo", "YOU WANT MILK"), ("Redo", "GO")] {
    a.click(button)
    expect saved_sheets(b) == meals_and_bath and cards(a) == shown
    expect warning(a).contains("another tab has changed the book")
    expect warning(a).contains("download a backup and reload")
  }

  a.reload()
  for tab in [a, b] {
    expect tab.texts(css(".sheet-name")) == ["Meals", "Bath"] and warning(tab) == ""
  }
}

test "once storage has been full, a tab only saves again if no other has saved since" {
  (a, b) = (open_with(one_sheet("Meals", "YOU WANT MILK")), open_tab("/"))
  add_with_no_room(a, "MORE")
  if each(true, false) {
    add_bath(b)
    add_signs(a, 1, "EAT")
    expect cards(a) == "YOU WANT MILK MORE EAT"
    a.click("Undo")
    expect saved_sheets(b) == meals_and_bath and cards(a) == "YOU WANT MILK MORE"
  } else {
    add_signs(a, 1, "EAT")
    expect saved_sheets(b) == ["Meals: YOU WANT MILK MORE EAT"] and warning(a) == ""
  }
}

test "a tab doesn't start saving again when the other undoes its change" {
  (a, b) = (open_with(one_sheet("Meals", "YOU")), open_tab("/"))
  add_with_no_room(a, "MORE")
  add_signs(b, 1, "WANT")
  b.click("Undo")
  add_signs(a, 1, "EAT")
  expect saved_sheets(b) == ["Meals: YOU"] and b.is_enabled("Redo")
  expect cards(a) == "YOU MORE EAT" and warning(a).contains("another tab")
}

type Step = add | undo | redo

// Undo and Redo are only pressed if they're on offer.
fn take_step(tab: BrowserTab, step: Step, label: Str) {
  match step {
    :add => add_signs(tab, 1, label)
    :undo => if tab.is_enabled("Undo") { tab.click("Undo") }
    :redo => if tab.is_enabled("Redo") { tab.click("Redo") }
  }
}

test "nothing that a tab does erases a save that it wasn't told of" {
  set_time_limit(2m)
  tab = open_with(one_sheet("Meals", "YOU"))
  add_signs(tab, 1, "WANT")
  var theirs = saved_book(tab)
  tab.set_storage_full(each(false, true))
  for label in ["MORE", "MILK"] { add_signs(tab, 1, label) }
  tab.click("Undo")
  tab.set_storage_full(false)
  bath = theirs.add_sheet()
  theirs.change_sheet(bath, sheet => sheet.title = "Bath")
  tab.store(:unsent, "book", json.encode(theirs), is_heard: false)
  for step in [each(Step.all), :undo, :undo, :redo] {
    take_step(tab, step, "EAT")
    expect saved_sheets(tab).last() == "Bath: "
  }
}

// The model's own account of what a tab's changes have come to.
type Standing = saved | unsaved | overtaken

// A run takes some seconds, so the seeds are listed and not generated.
test "whatever two tabs do, each only saves over a book that it has shown" {
  set_time_limit(3m)
  var rng = random.new(each(0..6))
  tabs = [open_with(one_sheet("Meals", "A")), open_tab("/")]
  var standings = [Standing.saved, Standing.saved]
  for number in 0..25 {
    turn = rng.below(2)
    (tab, other) = (tabs[turn], tabs[1 - turn])
    (was_saved, was_shown, other_showed) = (saved_book(tab), cards(tab), cards(other))
    if standings[turn] == :overtaken and rng.chance(0.3) {
      tab.reload()
      standings[turn] = :saved
    } else {
      has_room = rng.chance(0.7)
      tab.set_storage_full(not has_room)
      take_step(tab, Step.all[rng.below(Step.all.size)], "S{number}")
      tab.set_storage_full(false)
      if standings[turn] != :overtaken and cards(tab) != was_shown {
        standings[turn] = if has_room or warning(tab) == "" { :saved } else { :unsaved }
      }
    }

    has_saved = saved_book(tab) != was_saved
    expect standings[turn] == :saved or not has_saved
    if standings[1 - turn] != :saved {
      expect cards(other) == other_showed
      if has_saved { standings[1 - turn] = :overtaken }
    }

    for i, standing in standings {
      expect standing != :saved or saved_sheets(tab) == ["Meals: {cards(tabs[i])}"]
      expect (warning(tabs[i]) == "") == (standing == :saved)
      expect warning(tabs[i]).contains("another tab") == (standing == :overtaken)
    }
  }
}

fn click_if_offered(tab: BrowserTab, button: Str) {
  if tab.is_visible(button) { tab.click(button) }
}

fn says_changed(tab: BrowserTab) -> Bool { tab.screen().contains("changed in another tab") }

test "a question about the example can't erase the book that another tab has made since" {
  (a, b) = (open_tab("/"), open_tab("/"))
  a.click("WANT is learned")
  a.click("Start our own book")
  expect a.is_visible("Start empty")
  b.click("Start our own book")
  b.click("Start empty")
  b.type("Sheet title", "Meals")
  add_signs(b, 1, "YOU WANT MILK")

  // The family may not be back in the first tab for a while.
  wait(30s)
  click_if_offered(a, "Start empty")
  for tab in [a, b] {
    expect (tab.value("Sheet title"), cards(tab)) == ("Meals", "YOU WANT MILK")
  }

  expect says_changed(a) and not says_changed(b)
}

test "a question about a backup can't erase a sheet that it didn't count, but can be asked afresh" {
  (a, b) = (open_with(one_sheet("Meals", "YOU WANT MILK")), open_tab("/"))
  park = json.encode(one_sheet("Park", "GO"))
  open_backup(a, park)
  add_bath(b)
  click_if_offered(a, "Replace our book")
  expect saved_sheets(b) == meals_and_bath and says_changed(a)

  open_backup(a, park)
  expect a.has_text(css("dialog"), "It takes the place of the 2 sheets and 5 signs here.")
  a.click("Replace our book")
  expect saved_sheets(b) == ["Park: GO"] and not says_changed(a)
}

// An example that hasn't been changed is replaced with no question.
table Replacement | button: Str {
  unasked         | "Start our own book"
  start_empty     | "Start empty"
  backup          | "Replace our book"
  after_failure   | "Replace our book"
}

type Meanwhile = nothing | edit_there | edit_and_undo | missed_save

test "however a book is replaced, that only happens to the one that the family agreed to lose" {
  set_time_limit(3m)
  (way, meanwhile) = (each(Replacement.all), each(Meanwhile.all))

  // With no question open, only a save that the tab has missed can come in between.
  if way == :unasked and meanwhile is :edit_there | :edit_and_undo { return }
  (a, b) = (open_with(example_book()), open_tab("/"))
  if way == :start_empty {
    a.click("WANT is learned")
    a.click("Start our own book")
  } else if way != :unasked {
    if way == :after_failure { add_with_no_room(a, "MORE") }
    open_backup(a, json.encode(one_sheet("Park", "")))
  }

  match meanwhile {
    :nothing => {}
    :edit_there => add_signs(b, 1, "DUCK")
    :edit_and_undo => {
      add_signs(b, 1, "DUCK")
      b.click("Undo")
    }
    :missed_save =>
      a.store(:unsent, "book", json.encode(one_sheet("Bath", "DUCK")), is_heard: false)
  }

  before = saved_book(b)
  click_if_offered(a, way.button)
  is_refused = meanwhile != :nothing
  expect (saved_book(b) == before, cards(a) != "", says_changed(a))
    == (is_refused, is_refused, is_refused)
}

test "an overtaken tab can open a backup and undo that, and saves neither" {
  (a, b) = (open_with(one_sheet("Meals", "YOU WANT MILK")), open_tab("/"))
  add_with_no_room(a, "MORE")
  add_bath(b)
  expect saved_sheets(b) == meals_and_bath

  restore_backup(a, json.encode(one_sheet("Park", "GO")))
  expect a.texts(css(".sheet-name")) == ["Park"] and cards(a) == "GO"
  expect warning(a).contains("another tab") and saved_sheets(b) == meals_and_bath
  a.click("Undo")
  expect cards(a) == "YOU WANT MILK MORE" and saved_sheets(b) == meals_and_bath
}

test "a sign's dialog closes if another tab removes the sign" {
  one = open_with(book_of(["A B"]))
  other = open_tab("/")
  one.click("Sketch and describe A")
  expect one.is_visible(css("dialog"))
  other.click("Remove A")
  expect not one.is_visible(css("dialog")) and cards(one) == "B"
}

test "closing a sign's dialog doesn't put back a label that another tab has changed" {
  one = open_with(book_of(["MLIK"]))
  other = open_tab("/")
  one.click("Sketch and describe MLIK")
  other.click("Sketch and describe MLIK")
  other.type("Teacher's label", "MILK")
  other.click("Done")
  one.click("Done")
  expect cards(one) == "MILK"
}

test "the pad's undo doesn't erase what another tab has put in the sketch" {
  one = open_with(book_of(["A"]))
  other = open_tab("/")
  for tab in [one, other] { tab.click("Sketch and describe A") }
  one.click("Body")
  other.click("Face")
  expect one.is_disabled("Undo the last mark") and other.is_enabled("Undo the last mark")
}

test "a label that was saved isn't saved again over another tab's" {
  one = open_with(book_of(["MLIK"]))
  other = open_tab("/")
  for tab in [one, other] { tab.click("Sketch and describe MLIK") }
  one.type("Teacher's label", "MILC")
  one.press("tab")
  other.type("Teacher's label", "MILK")
  other.click("Done")
  one.click("Done")
  expect cards(one) == "MILK"
}

test "a dialog that closed with its sign doesn't open by itself on the next new sign" {
  one = open_blank()
  other = open_tab("/")
  add_signs(other, 1, "A")
  one.click("Sketch and describe A")
  other.click("Undo")
  add_signs(other, 1, "B")
  expect not one.is_visible(css("dialog")) and cards(one) == "B"
}

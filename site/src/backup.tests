import random
import test_tabs { BrowserTab, css, open_tab, role }
import ./example/lessons { example_book }
import ./rules/samples { book_of }
import ./rules/sketch { Hand }
import ./steps {
  add_signs, cards, download_backup, download_by, open_backup, open_blank, open_with,
  printed_phrases, restore_backup, saved_book, saved_labels,
}

with test_tabs

test "a backup carries the whole book to another device, where opening it can be undone" {
  home = open_with(book_of(["A B"]))
  phone = open_tab("/", browser: "phone")
  backup = download_backup(phone)
  expect read_book(backup) == example_book()

  open_backup(home, backup)
  expect home.is_visible(
    "The backup has 2 sheets and 11 signs. It takes the place of the 1 sheet and 2 signs here."
  )
  home.click("Replace our book")
  expect home.value("Sheet title") == "Snack time"
  home.click("Undo")
  expect cards(home) == "A B"
}

test "a file that isn't a sound book, or that's declined, changes nothing" {
  tab = open_with(book_of(["A B"]))
  for text in ["", `{}`, json.encode(Book { ..book_of(["C"]), signs: Map() })] {
    open_backup(tab, text)
    expect tab.has_text(css(".toasts"), "That file isn't a backup from this page.")
    expect cards(tab) == "A B" and tab.count(css("dialog")) == 0
    tab.reload()
  }

  open_backup(tab, json.encode(book_of(["C"])))
  tab.click(role(:button, "Cancel"))
  expect cards(tab) == "A B"
}

// The page wrote this when typing `YOU YOU?` still made two signs.
const older_backup: Str = embed "backups/punctuated_label.json"

test "a backup keeps a sign whose label ends in punctuation, and typing that label means it" {
  tab = open_blank()
  restore_backup(tab, older_backup)
  tab.reload()
  expect cards(tab) == "YOU YOU?"
  add_signs(tab, 1, "you? YOU!")
  expect cards(tab) == "YOU YOU? YOU? YOU" and saved_labels(tab) == ["YOU", "YOU?"]
}

// The page wrote this when a curly apostrophe still made a second sign. Its strip's size was then
// edited by hand.
const look_alike_backup: Str = embed "backups/look_alikes.json"

test "a backup keeps its look-alike signs, and each one's own spelling means it" {
  tab = open_blank()
  restore_backup(tab, look_alike_backup)
  expect cards(tab) == "DON'T DON’T"
  for label in ["DON'T", "DON’T"] {
    tab.click("Sketch and describe {label}")
    expect tab.value("Teacher's label") == label and tab.count(css("dialog [role=alert]")) == 0
    tab.click("Done")
  }

  add_signs(tab, 1, "don’t don't")
  expect cards(tab) == "DON'T DON’T DON’T DON'T" and saved_labels(tab) == ["DON'T", "DON’T"]
}

test "the Review strip menu shows a strip's size that was edited by hand" {
  tab = open_blank()
  restore_backup(tab, look_alike_backup)
  expect tab.value("Review strip") == "4"
  expect tab.texts(css(`option[value="4"]`)) == ["Up to 4 signs"]
}

test "a backup that has spaces around a label still opens after that label has been typed" {
  var book = book_of(["MILK"])
  for _, edit sign in book.signs { sign.label = " MILK\u{a0}" }
  tab = open_blank()
  restore_backup(tab, json.encode(book))
  add_signs(tab, 1, "MILK")
  tab.reload()
  expect tab.count(css(".trouble")) == 0
  expect cards(tab) == "MILK MILK" and saved_labels(tab) == ["MILK"]
}

test "a backup that has no ids left to give out is refused" {
  tab = open_with(book_of(["A"]))
  open_backup(tab, json.encode(Book { ..book_of(["B"]), next_id: Int.max_value() }))
  expect tab.count(css("dialog")) == 0
  expect tab.has_text(css(".toasts"), "That file isn't a backup from this page.")
}

type Number = next_id | sheet_id | strip_size | angle

test "whatever extreme number a backup holds, the book that's then open can be added to" {
  var book = book_of(["OLD", "A"])
  extreme = each(Int.min_value(), Int.max_value() - 2)
  match each(Number.all) {
    :next_id => book.next_id = extreme
    :sheet_id => (book.sheets[1].id, book.next_id) = (extreme, max(book.next_id, extreme + 1))
    :strip_size => book.sheets[1].strip_size = extreme.clamp(0, 1 << 56)
    :angle => for _, edit sign in book.signs {
      sign.sketch.marks.push(:hand(Hand { shape: :fist, at: (0, 400), angle: extreme }))
    }
  }

  tab = open_with(book_of(["A"]))
  open_backup(tab, json.encode(book))
  if tab.count(css("dialog")) > 0 { tab.click("Replace our book") }
  add_signs(tab, 1, "B C")
  expect cards(tab) == "A B C" and tab.count(css(".page")) == 1
}

const offer = "Download the unreadable book"

// What Backup gives as the unreadable book, if it offers one.
fn unreadable_offered(tab: BrowserTab) -> Text? {
  tab.click("Backup")
  expect tab.is_visible("Download a backup")
  var text: Text? = none
  if tab.is_visible(offer) {
    text = download_by(tab, offer, "family-sign-book-unreadable.json")
  }

  tab.press("escape")
  text
}

test "a saved book that's cut short can be downloaded, even once another has been started" {
  tab = open_blank()
  expect unreadable_offered(tab) is none
  add_signs(tab, 1, "MILK")
  whole = tab.stored(:unsent, "book") else panic("no book is saved")
  cut = whole.first_chars(whole.char_count() - 20)
  tab.store(:unsent, "book", cut)
  tab.reload()
  expect unreadable_offered(tab) == Text(cut)
  expect tab.has_text(css(".trouble"), "only the example") and tab.has_text(css(".trouble"), offer)
  expect tab.stored(:unsent, "book") == Text(cut) and tab.is_disabled("Undo")

  tab.click("Start our own book")
  add_signs(tab, 1, "BED")
  tab.reload()
  expect unreadable_offered(tab) == Text(cut)
  expect read_book(download_backup(tab)) == saved_book(tab)
  expect saved_labels(tab) == ["BED"]
}

test "of several unreadable books the latest is offered, even one that has been seen before" {
  tab = open_tab("/")
  for text in ["first", "second", "first", "third"] {
    tab.store(:unsent, "book", text)
    tab.reload()
    expect unreadable_offered(tab) == text
    tab.click("Start our own book")
    expect unreadable_offered(tab) == text
  }
}

type Event = damage | retitle | retitle_with_no_room | undo | reload | open_a_backup

fn unreadable_texts() -> List<Text> {
  [
    "",
    "\u{feff} \{\"signs\": [\"MAMÁ’S\"\r\n",
    json.encode(Book { ..book_of(["C"]), signs: Map() }),
    json.encode(book_of(["D"])) + "\}",
  ]
}

// A run takes some seconds, so the seeds are listed and not generated.
test "whatever two tabs do, both offer the latest text that couldn't be read" {
  set_time_limit(3m)
  var rng = random.new(each(0..4))
  tabs = [open_with(book_of(["A"])), open_tab("/")]
  var latest: Text? = none
  for step in 0..20 {
    tab = tabs[rng.below(2)]
    match Event.all[rng.below(Event.all.size)] {
      :damage => {
        latest = unreadable_texts()[rng.below(4)]
        tab.store(:unsent, "book", latest, is_heard: rng.below(2) == 0)
      }
      :retitle => tab.type("Sheet title", "Week {step}")
      :retitle_with_no_room => {
        tab.set_storage_full(true)
        tab.type("Sheet title", "Week {step}")
        tab.set_storage_full(false)
      }
      :undo => if tab.is_enabled("Undo") { tab.click("Undo") }
      :reload => tab.reload()
      :open_a_backup => { restore_backup(tab, json.encode(book_of(["B{step}"]))) }
    }

    before = tab.stored(:unsent, "book")
    for each_tab in tabs { expect unreadable_offered(each_tab) == latest }
    expect tab.stored(:unsent, "book") == before
  }
}

test "an unreadable book that's too large to be kept beside a new one is still offered" {
  set_time_limit(2m)
  large = "x".repeat(3_000_000)
  tab = open_tab("/")
  tab.store(:unsent, "book", large)
  tab.reload()
  tab.click("Start our own book")
  expect tab.has_text(css(".trouble"), "couldn't save") and unreadable_offered(tab) == large
}

test "a book that's damaged while it's open isn't called the example, and is offered at once" {
  tab = open_with(book_of(["A"]))
  tab.click("Backup")
  tab.store(:unsent, "book", "damaged")
  expect tab.is_visible(offer) and tab.has_text(css(".trouble"), offer)
  expect cards(tab) == "A" and not tab.has_text(css(".trouble"), "example")
}

// It has each field that a book has, and each Review choice.
const every_field: Str = embed "backups/every_field.json"

test "a book is saved and downloaded under the names that it has always had" {
  tab = open_blank()
  restore_backup(tab, every_field)
  expect tab.stored(:unsent, "book") == Text(every_field)
  expect tab.value("Review strip") == "9" and printed_phrases(tab) == ["BATH", "MORE"]
  expect download_backup(tab) == every_field
}

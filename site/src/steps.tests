// What the page tests have in common.
import json
import test_tabs { BrowserTab, becomes_true, css, open_tab, role }
import ./rules/book { Book }

pub fn open_blank() -> BrowserTab { open_with(Book.blank()) }

pub fn add_signs(tab: BrowserTab, phrase: Int, labels: Str) {
  tab.type("Signs to add to phrase {phrase}", labels)
  tab.press("enter")
}

// The labels on the editor's cards.
pub fn cards(tab: BrowserTab) -> Text { tab.texts(css(".sign-card .label")).join(" ") }

// Opens the page with this book already saved.
pub fn open_with(book: Book) -> BrowserTab {
  tab = open_tab("/")
  reload_with(tab, book)
  tab
}

pub fn reload_with(tab: BrowserTab, book: Book) {
  tab.store(:unsent, "book", json.encode(book))
  tab.reload()
}

// Shows a screen, such as Our signs, or a printout, such as Practice.
pub fn show(tab: BrowserTab, name: Str) { tab.click(role(:tab, name)) }

pub fn saved_book(tab: BrowserTab) -> Book {
  json.try_decode<Book>(tab.stored(:unsent, "book") else "") else panic("no book is saved")
}

// The label of each sign in the saved book.
pub fn saved_labels(tab: BrowserTab) -> List<Text> {
  saved_book(tab).signs.values().map(sign => sign.label)
}

// The labels on the printed cards.
pub fn printed(tab: BrowserTab) -> Text { tab.texts(css(".gloss")).join(" ") }

pub fn reminded(tab: BrowserTab) -> Text { tab.texts(css(".reminder .gloss")).join(" ") }

pub fn add_cue(tab: BrowserTab, phrase: Int, words: Str) {
  tab.click("Add a facial cue to phrase {phrase}")
  tab.click(role(:menuitem, words))
}

pub fn open_sheet(tab: BrowserTab, name: Str) { tab.click(css(".sheet-name", text: name)) }

// Opens a sheet, and sets its Review phrases.
pub fn review_up_to(tab: BrowserTab, sheet: Str, count: Int) {
  open_sheet(tab, sheet)
  tab.type("Review phrases", "Up to {count.with_noun("phrase", "phrases")}")
}

// The labels on each printed line but the strip's.
pub fn printed_phrases(tab: BrowserTab) -> List<Text> {
  var found = List<Text>()
  for page in 1..=tab.count(css(".page")) {
    lines = ".page:nth-of-type({page}) .line:not(.strip)"
    for line in 1..=tab.count(css(lines)) {
      found.push(tab.texts(css("{lines}:nth-of-type({line}) .gloss")).join(" "))
    }
  }

  found
}

pub fn headings(tab: BrowserTab) -> List<Text> { tab.texts(css(".line:not(.strip) h3")) }

pub fn strip(tab: BrowserTab) -> Text { tab.texts(css(".strip .gloss")).join(" ") }

// This stops at the question, if the page asks one.
pub fn open_backup(tab: BrowserTab, contents: Str) {
  tab.add_file("backup.json", "application/json", contents.bytes)
  tab.click("Backup")
  tab.type(css("input[type=file]"), "backup.json")
}

pub fn restore_backup(tab: BrowserTab, contents: Str) {
  open_backup(tab, contents)
  tab.click("Replace our book")
}

pub fn download_backup(tab: BrowserTab) -> Text {
  tab.click("Backup")
  text = download_by(tab, "Download a backup", "family-sign-book.json")
  tab.press("escape")
  text
}

// Presses a button, and returns the text of the one file that it gives.
pub fn download_by(tab: BrowserTab, button: Str, file_name: Str) -> Text {
  earlier = tab.downloads().size
  tab.click(button)

  // After ten downloads in quick succession, the next one takes a moment to come.
  expect becomes_true(5s, () => tab.downloads().size > earlier)
  [file] = tab.downloads()[earlier..] else panic("expected one more download")
  expect file.name == file_name
  Text(file.body.utf8() else panic("the file isn't text"))
}

// What the page tests have in common.
import json
import test_tabs { BrowserTab, css, open_tab, role }
import ./rules/book { Book }

pub fn open_blank() -> BrowserTab { open_with(Book.blank()) }

pub fn add_signs(tab: BrowserTab, phrase: Int, labels: Str) {
  tab.type("Signs to add to phrase {phrase}", labels)
  tab.press("enter")
}

// The labels on the editor's cards.
pub fn cards(tab: BrowserTab) -> Text { tab.texts(css(".sign-card .label")).join(" ") }

// Opens the page with this book already saved.
pub fn open_with(book: Book) -> BrowserTab {
  tab = open_tab("/")
  tab.store(:unsent, "book", json.encode(book))
  tab.reload()
  tab
}

pub fn saved_book(tab: BrowserTab) -> Book {
  json.try_decode<Book>(tab.stored(:unsent, "book") else "") else panic("no book is saved")
}

// The label of each sign in the saved book.
pub fn saved_labels(tab: BrowserTab) -> List<Text> {
  saved_book(tab).signs.values().map(sign => sign.label)
}

// The labels on the printed cards.
pub fn printed(tab: BrowserTab) -> Text { tab.texts(css(".gloss")).join(" ") }

pub fn reminded(tab: BrowserTab) -> Text { tab.texts(css(".reminder .gloss")).join(" ") }

// Each bar's words and the labels of the cards beneath it, going by where they're really drawn.
pub fn printed_cues(tab: BrowserTab) -> List<Text> {
  words = tab.texts(css(".page .bar"))
  if words.is_empty() { return [] }
  bars = tab.bounding_boxes(css(".page .bar"))
  tiles = tab.bounding_boxes(css(".tile"))
  labels = tab.texts(css(".gloss"))

  List.filled_by(bars.size, i => {
    bar = bars[i]
    line_top =
      tiles.map(tile => tile.y).first_where(y => y > bar.y) else panic("nothing is below a bar")
    var beneath = List<Text>()
    for at, tile in tiles {
      overlaps = tile.x < bar.x + bar.width and bar.x < tile.x + tile.width
      if overlaps and (tile.y - line_top).abs() < 1.0 { beneath.push(labels[at]) }
    }

    "{words[i]}: {beneath.join(" ")}"
  })
}

pub fn add_cue(tab: BrowserTab, phrase: Int, words: Str) {
  tab.click("Add a facial cue to phrase {phrase}")
  tab.click(role(:menuitem, words))
}

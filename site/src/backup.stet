// The book lives in one browser. A file is how it's kept safe, or passed to the other parent.
import browser
import icons { Icon }
import json
import storage
import uploads
import widgets/menus
import widgets/toasts
import ./family/family
import ./family/replacing { Question, replace_book }
import ./family/saving
import ./family/unreadable
import ./rules/book { Book, read_book }

pub view BackupButton() {
  <menus.Popover class="ghost" aria-label="Backup" popup_label="Backup">
    view label() {
      <Icon name={icons.save}/>
      <span class="wide-only">"Backup"</span>
    }
    <div class="stack">
      <p>
        "Your book is kept only in this browser. A backup keeps it safe, and carries it to another device."
      </p>
      <button on.click={download()}><Icon name={icons.download}/>"Download a backup"</button>
      <uploads.FileButton
        accept=".json,application/json"
        multiple={false}
        on.files={for file in value { restore(file) }}
      >
        <Icon name={icons.upload}/>"Open a backup"
      </uploads.FileButton>
      <UnreadableBook/>
    </div>
  </menus.Popover>
}

// This is drawn afresh each time that Backup is opened, so it needn't follow this tab's saves.
view UnreadableBook() {
  var offered = unreadable.latest_text()

  live other_tabs =
    storage.watch(saving.book_key, on.outside_change: @offered = unreadable.latest_text())

  if @offered is some(text) {
    <button on.click={Files.download(File([text], "family-sign-book-unreadable.json"))}>
      <Icon name={icons.file_warning}/>"Download the unreadable book"
    </button>
  }
}

fn download() {
  Files.download(File([json.encode(family.book)], "family-sign-book.json"))
}

action restore(file: File) {
  skip if running

  menus.close_popover()
  text = await Files.read_text(file)
  book = read_backup(text else "") else return toasts.show(
    "That file isn't a backup from this page. Nothing was changed.",
    kind: :error,
  )

  detail =
    "The backup has {contents_of(book)}. It takes the place of the {contents_of(family.book)} here."
  question = Question { title: "Open this backup?", detail, accept: "Replace our book" }
  _ = await replace_book(book, question)
}

// No family can use up half of all the ids, and a book that had none left couldn't be added to.
fn read_backup(text: Str) -> Book? {
  book = try read_book(text)
  if book.next_id <= Int.max_value() / 2 { book } else { none }
}

fn contents_of(book: Book) -> Text {
  "{book.sheets.size.with_noun("sheet", "sheets")} and {book.signs.size.with_noun("sign", "signs")}"
}

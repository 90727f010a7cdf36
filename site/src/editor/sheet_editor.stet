// The open sheet's title and phrases.
import icons { Icon }
import extra/sortable { Sortable }
import widgets/toasts
import ../example/welcome { Welcome }
import ../family/current
import ../family/family
import ../family/text_fields { subject, undoable }
import ../rules/phrase { Phrase }
import ./phrase_editor { PhraseEditor }
import ./reuse_menu { ReuseMenu }
import ./sheet_list { SheetList }

pub view SheetEditor() {
  fn add_phrase() {
    sheet = current.sheet.id
    id = family.change(book => book.add_phrase(sheet))
    Window.focus("add-signs-{id}")
  }

  fn move_phrase(move: sortable.Move<Int>) {
    family.change_sheet(sheet => move.apply(edit sheet.phrases, phrase => phrase.id))
  }

  <section class="editor" aria-label="Sheet editor">
    if family.book.is_example { <Welcome/> }
    <SheetList/>
    <Title/>
    <Sortable
      class="phrases"
      label="Phrases"
      items={current.sheet.phrases}
      id={phrase => phrase.id}
      name={phrase => "phrase {number_of(phrase)}"}
      by_handle_only
      on.move={move_phrase(value)}
    >
      view row(phrase) {
        <PhraseEditor key={subject(phrase.id)} phrase={phrase} number={number_of(phrase)}/>
      }
    </Sortable>
    <div class="more-phrases">
      <button on.click={add_phrase()}><Icon name={icons.plus}/>"Add a phrase"</button>
      <ReuseMenu/>
    </div>
  </section>
}

view Title() {
  fn delete_sheet() {
    (id, name) = (current.sheet.id, Text(current.sheet.name()))
    family.change(book => book.remove_sheet(id))
    toasts.show("Deleted “{name}”. Undo brings it back.")
  }

  <header>
    <input
      key={undoable(current.sheet.id)}
      id="sheet-title"
      class="title"
      aria-label="Sheet title"
      placeholder="Name this sheet"
      maxlength="80"
      autocomplete="off"
      value={current.sheet.title}
      on.input={family.change_sheet(sheet => sheet.title = copy value, field: "title")}
    />
    <button
      class="ghost icon"
      aria-label="Delete this sheet"
      data-tip="Delete this sheet"
      on.click={delete_sheet()}
    >
      <Icon name={icons.trash_2}/>
    </button>
  </header>
}

fn number_of(phrase: Phrase) -> Int {
  (current.sheet.phrases.find_where(other => other.id == phrase.id) else 0) + 1
}

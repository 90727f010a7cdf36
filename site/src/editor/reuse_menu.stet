// Copies a phrase from another sheet to the end of this one.
import icons { Icon }
import widgets/menus
import ../family/current
import ../family/family
import ../rules/phrase { Phrase }
import ../rules/sheet { Sheet }

pub view ReuseMenu() {
  <menus.Menu popup_class="reusable" disabled={not family.book.sheets.any(has_any_to_reuse)}>
    view label() { <Icon name={icons.copy_plus}/>"Reuse a phrase" }
    for sheet in family.book.sheets if has_any_to_reuse(sheet) {
      <div role="group" aria-label={sheet.name()}>
        <b class="source" dir="auto" aria-hidden="true">{sheet.name()}</b>
        for phrase in sheet.phrases if not phrase.cards.is_empty() { <Choice phrase={phrase}/> }
      </div>
    }
  </menus.Menu>
}

view Choice(phrase: Phrase) {
  <menus.MenuItem class="choice" on.click={reuse(phrase.id)}>
    <span>{phrase.cards.map(card => family.book.sign(card.sign).label).join(" ")}</span>
    <small dir="auto">{phrase.translation}</small>
  </menus.MenuItem>
}

fn has_any_to_reuse(sheet: Sheet) -> Bool {
  sheet.id != current.sheet.id and sheet.phrases.any(phrase => not phrase.cards.is_empty())
}

fn reuse(phrase: Int) {
  sheet = current.sheet.id
  family.change(book => book.reuse_phrase(sheet, phrase))
}

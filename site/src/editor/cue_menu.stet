// Adds a cue to a phrase. It starts over every sign, and is then pulled in from its ends.
import icons { Icon }
import unicode
import widgets/dialog
import widgets/menus
import ../face { FaceIcon }
import ../family/family
import ../rules/book { labels_in }
import ../rules/cue { Cue, cue_meant, ready_made }
import ../rules/phrase { Phrase, cues_of }
import ./cue_lanes { stretch }

live saved_cues = cues_of(family.book.sheets.flat_map(sheet => sheet.cards()))

// The cues that the family has worded for itself are offered again.
live own_cues = @saved_cues.filter(cue => cue.face == :other)

pub view CueMenu(phrase: Phrase, number: Int) {
  var is_wording = false

  // Typing the words of a cue that's already there mustn't undo how it has been stretched.
  fn add(cue: Cue) {
    if not phrase.has_cue_worded(cue.words) { stretch(phrase.id, cue, none, phrase.whole()) }
  }

  <menus.Menu aria-label="Add a facial cue to phrase {number}" disabled={phrase.cards.is_empty()}>
    view label() { <Icon name={icons.smile_plus}/> "Facial cue" }
    for cue in ready_made() + @own_cues if not phrase.has_cue_worded(cue.words) key cue {
      <menus.MenuItem on.click={add(cue)}><FaceIcon face={cue.face}/>{cue.words}</menus.MenuItem>
    }
    <menus.MenuItem on.click={@is_wording = true}>"In your teacher's words…"</menus.MenuItem>
  </menus.Menu>
  if @is_wording {
    <OwnWords on.add={add(value)} on.close={@is_wording = false}/>
  }
}

view OwnWords(on.add: Cue, on.close) {
  var typed = ""

  live words = Text(unicode.trim(@typed))
  live is_blank = labels_in(@typed).is_empty()

  fn submit() {
    if @is_blank { return }
    on.add(cue_meant(@words, @saved_cues))
    on.close()
  }

  <dialog.Dialog aria-label="A cue in your teacher's words" on.close={on.close()}>
    <form on.submit={submit()}>
      <label>
        "What does the face or body do?"
        <input value={edit @typed} maxlength="40" placeholder="Lean forward" autofocus/>
      </label>
      <footer>
        <button type="button" on.click={on.close()}>"Cancel"</button>
        <button class="primary" disabled={@is_blank}>"Add cue"</button>
      </footer>
    </form>
  </dialog.Dialog>
}

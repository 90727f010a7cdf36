// Undo and Redo, which are for the whole book.
import extra/undo
import ../rules/book { Book }
import ./current
import ./saving

// Undo goes back to the sheet where the change was made, so that it can be seen.
internal data Snapshot { book: Book, edition: Int, sheet: Int }

var steps = undo.History<Snapshot>.new(max_steps: 100)

// The field whose typing the latest step is still gathering, if there is one.
var last_field = ""

// It goes up with each Undo or Redo.
internal var jumps = 0

pub live can_undo = @steps.can_undo()
pub live can_redo = @steps.can_redo()

internal fn snapshot() -> Snapshot {
  Snapshot { book: saving.book, edition: saving.edition, sheet: current.sheet.id }
}

// Changes that are made in one visit to a `field`, such as the letters of a title, are one step.
internal fn record(take before: Snapshot, field: Str) {
  if field.is_empty() or field != @last_field { @steps.record(before) }
  @last_field = field
}

pub fn leave_field() { @last_field = "" }

internal fn forget() {
  @steps.clear()
  leave_field()
}

pub fn step_back() {
  saving.catch_up()
  var now = snapshot()
  if @steps.undo(edit now) { go_to(now) }
}

pub fn step_forward() {
  saving.catch_up()
  var now = snapshot()
  if @steps.redo(edit now) { go_to(now) }
}

fn go_to(moment: Snapshot) {
  @jumps += 1
  saving.save(it => it = copy moment.book, edition: moment.edition)
  current.open_sheet(moment.sheet)
  leave_field()
}

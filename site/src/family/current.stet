// The sheet that's open. Each tab has its own.
import storage
import ./saving

live chosen = storage.slot("chosen-sheet", 0, area: :tab)

// Until a sheet has been chosen, or once it has gone, the latest one is open.
pub live sheet_index: Size = saving.book.sheets.find_where(sheet => sheet.id == @chosen.value)
  else (saving.book.sheets.size - 1)

pub live sheet = saving.book.sheets[@sheet_index]

pub fn open_sheet(id: Int) { @chosen.set(id) }

// The sheet that's in view has to stay there, even if it stops being the latest.
internal fn keep_open() {
  if @chosen.value != @sheet.id { open_sheet(@sheet.id) }
}

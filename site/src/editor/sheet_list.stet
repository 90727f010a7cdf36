// The family's sheets, earliest first. A sheet's review strip comes from the ones before it here.
import icons { Icon }
import extra/sortable { Sortable }
import ../family/current
import ../family/family

pub view SheetList() {
  fn add_sheet() {
    current.open_sheet(family.change(book => book.add_sheet()))
    Window.focus("sheet-title")
  }

  <div class="sheet-list">
    <Sortable
      class="sheets"
      label="Sheets, earliest first"
      flow={:across}
      items={family.book.sheets}
      id={sheet => sheet.id}
      name={sheet => Text(sheet.name())}
      on.move={family.change(book => value.apply(edit book.sheets, sheet => sheet.id))}
    >
      view row(sheet) {
        <button
          class="sheet-name plain"
          aria-current={if sheet.id == current.sheet.id { "true" }}
          on.click={current.open_sheet(sheet.id)}
        >
          {sheet.name()}
        </button>
      }
    </Sortable>
    <button on.click={add_sheet()}><Icon name={icons.plus}/>"New sheet"</button>
  </div>
}

// How the open sheet is laid out. Each sheet keeps its own choices.
import ../family
import ../rules/sheet { CardSize }

const review_sizes: List<Size> = [0, 3, 6, 9]

pub view PrintOptions() {
  <div class="options">
    <label>
      "Cards"
      <select value={family.sheet.card_size} on.change={family.change_sheet(it => it.card_size = value)}>
        for size in CardSize.all { <option value={size.name}>{size.label}</option> }
      </select>
    </label>
    <label>
      "Review strip"
      <select value={family.sheet.review_size} on.change={family.change_sheet(it => it.review_size = value)}>
        for size in review_sizes {
          <option value={size}>if size == 0 { "None" } else { "Up to {size} signs" }</option>
        }
      </select>
    </label>
  </div>
}

// How the open sheet is laid out. Each sheet keeps its own choices.
import ../family/current
import ../family/family
import ../rules/gaps { Gaps, Pattern }
import ../rules/sheet { CardSize, most_review_phrases }

const usual_sizes: List<Size> = [0, 3, 6, 9]

// A book that was edited by hand may have another size.
live strip_sizes = (
  usual_sizes.filter(size => size != current.sheet.strip_size) + [current.sheet.strip_size]
).sorted()

pub view PrintOptions(has_gaps: Bool) {
  <div class="options">
    <label>
      "Cards"
      <select
        value={current.sheet.card_size}
        on.change={family.change_sheet(it => it.card_size = value)}
      >
        for size in CardSize.all { <option value={size.name}>{size.label}</option> }
      </select>
    </label>
    <label>
      "Review phrases"
      <select
        value={current.sheet.review_phrases}
        on.change={family.change_sheet(it => it.review_phrases = value)}
      >
        for count in 0..=most_review_phrases {
          <option value={count}>
            if count == 0 { "None" } else { "Up to {count.with_noun("phrase", "phrases")}" }
          </option>
        }
      </select>
    </label>
    <label>
      "Review strip"
      <select
        name="review-strip"
        value={current.sheet.strip_size}
        on.change={family.change_sheet(it => it.strip_size = value)}
      >
        for size in @strip_sizes {
          <option value={size}>
            if size == 0 { "None" } else { "Up to {size.with_noun("sign", "signs")}" }
          </option>
        }
      </select>
    </label>
    if has_gaps {
      <label>
        "Leave gaps for"
        <select
          value={current.sheet.gaps.pattern}
          on.change={family.change_sheet(it => it.gaps = Gaps { pattern: value })}
        >
          for pattern in Pattern.all { <option value={pattern.name}>{pattern.label}</option> }
        </select>
      </label>
      <small>"Press a card on the practice sheet to blank it, or to fill it in."</small>
    }
  </div>
}

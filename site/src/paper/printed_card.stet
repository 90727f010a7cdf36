// One card on paper, which opens out into a reminder box at an unfamiliar sign's first use.
import ../rules/gaps { Gap }
import ../rules/measures { TileSize }
import ../rules/sign { Sign }
import ../sketch/drawing { Drawing }

pub view PrintedCard(sign: Sign, has_reminder: Bool, gap: Gap, size: TileSize) {
  <div
    class="tile"
    class.reminder={has_reminder}
    class.empty-card={gap == :whole}
    style.--face={size.face}
    style.--note={size.note}
    style.--picture={size.picture}
    style.--height={size.height}
    style.--label-size={size.label_font.size}
    style.--note-size={size.note_font.size}
  >
    <div class="front">
      <div class="picture">
        if gap != :whole { <Drawing sketch={sign.sketch}/> }
      </div>
      if gap == :nothing {
        <b class="gloss">{sign.label}</b>
      } else {
        <b class="gloss gap"><span class="sr-only">"gap"</span></b>
      }
    </div>
    if has_reminder {
      <div class="help">
        <b class="tag">"New sign"</b>

        // With no note, there are lines to write one on.
        if sign.note.is_blank() { <div class="ruled"></div> } else { <p dir="auto">{sign.note}</p> }
      </div>
    }
  </div>
}

// One card on paper, which opens out into a reminder box at an unfamiliar sign's first use.
import ../rules/measures { TileSize }
import ../rules/sign { Sign }
import ../rules/tiles { Tile }
import ../sketch/drawing { Drawing }

pub view PrintedCard(sign: Sign, tile: Tile, size: TileSize) {
  <div
    class="tile"
    class.reminder={tile.has_reminder}
    style.--face={size.face}
    style.--note={size.note}
    style.--picture={size.picture}
    style.--height={size.height}
    style.--label-size={size.label_font.size}
    style.--note-size={size.note_font.size}
  >
    <div class="front">
      <div class="picture"><Drawing sketch={sign.sketch}/></div>
      <b class="gloss">{sign.label}</b>
    </div>
    if tile.has_reminder {
      <div class="help">
        <b class="tag">"New sign"</b>

        // With no note, there are lines to write one on.
        if sign.note.is_blank() { <div class="ruled"></div> } else { <p dir="auto">{sign.note}</p> }
      </div>
    }
  </div>
}

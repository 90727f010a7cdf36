// One line on paper. It's a grid with a column for each card, and a bar is placed by the columns of
// its first and last cards, so the two can't drift apart.
import ../face { FaceIcon }
import ../family
import ../rules/bars { Bar }
import ../rules/line { Line, Section }
import ./printed_card { PrintedCard }

pub view PrintedLine(line: Line) {
  lanes = line.lane_count()

  <section
    class="line"
    class.review={line.setting.section == :review}
    class.goes-on={not line.has_heading()}
  >
    if line.has_heading() { <Heading section={line.setting.section}/> }
    <div class="layers">
      for i, bar in line.bars key i { <CueBar bar={bar} line={line} row={lanes - bar.lane}/> }
      for i, tile in line.tiles key tile.card.id {
        sign = family.book.sign(tile.card.sign)

        <div class="slot" style.grid-column={i + 1} style.grid-row={lanes + 1}>
          <PrintedCard sign={sign} tile={tile} size={line.size_of(tile, family.book)}/>
        </div>
        if not sign.meaning.is_blank() {
          <p class="meaning" style.grid-column={i + 1} style.grid-row={lanes + 2}>{sign.meaning}</p>
        }
      }
    </div>
  </section>
}

view Heading(section: Section) {
  <h3>
    match section {
      :phrase(number, translation) => {
        <span class="count">"{number}"</span>
        <span class="translation" dir="auto">{translation}</span>
      }
      :review => {
        "Review"
        <small>"Single signs from earlier sheets"</small>
      }
    }
  </h3>
}

view CueBar(bar: Bar, line: Line, row: Int) {
  <div
    class="bar"
    class.open-before={line.is_open_before(bar)}
    class.open-after={line.is_open_after(bar)}
    data-face={bar.cue.face}
    style.grid-row={row}
    style.grid-column-start={bar.span.first + 1}
    style.grid-column-end={bar.span.last + 2}
  >
    <FaceIcon face={bar.cue.face}/>
    <span>{bar.cue.words}</span>
  </div>
}

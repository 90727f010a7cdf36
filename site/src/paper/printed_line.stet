// One line on paper. It's a grid with a column for each card, and a bar is placed by the columns of
// its first and last cards, so the two can't drift apart.
import ../face { FaceIcon }
import ../family/family
import ../rules/bars { Bar }
import ../rules/gaps { needs_label }
import ../rules/line { Line, continued, credit }
import ../rules/passages { Section }
import ../rules/tiles { Tile }
import ./printed_card { PrintedCard }
import ../rules/version { Version }

pub view PrintedLine(line: Line, version: Version, is_at_top: Bool) {
  is_headed = line.has_heading() or is_at_top

  <section class="line" class.strip={line.is_in_strip()} class.goes-on={not is_headed}>
    if is_headed {
      <Heading
        section={line.setting.section}
        is_blank={version.blanks(:translations)}
        is_repeated={not line.has_heading()}
      />
    }
    <div class="layers">
      for lane in 0..line.lane_count() if not line.bars.any(bar => bar.lane == lane) {
        <div class="empty-lane" style.grid-row={line.lane_count() - lane}></div>
      }
      for i, bar in line.bars key i {
        <CueBar bar={bar} line={line} is_blank={version.blanks(:cues)}/>
      }
      for i, tile in line.tiles key tile.card.id {
        <Column tile={tile} column={i + 1} line={line} version={version}/>
      }
    </div>
  </section>
}

view Heading(section: Section, is_blank: Bool, is_repeated: Bool) {
  <h3>
    match section {
      :phrase(number, translation, source) => {
        <span class="count">"{number}"</span>
        if is_repeated {
          <span class="translation" dir="auto">
            {continued(if is_blank { "" } else { translation })}
          </span>
        } else if is_blank {
          <span class="translation gap"><span class="sr-only">"gap"</span></span>
        } else {
          <span class="translation" dir="auto">{translation}</span>
        }
        if source is some(name) { <small class="credit">{credit(name)}</small> }
      }
      :strip => {
        "Review"
        <small>"Single signs from earlier sheets"</small>
      }
    }
  </h3>
}

view CueBar(bar: Bar, line: Line, is_blank: Bool) {
  <div
    class="bar"
    class.open-before={line.is_open_before(bar)}
    class.open-after={line.is_open_after(bar)}
    data-face={if not is_blank { bar.cue.face }}
    style.grid-row={line.lane_count() - bar.lane}
    style.grid-column-start={bar.span.first + 1}
    style.grid-column-end={bar.span.last + 2}
  >
    if is_blank {
      <span class="blank-face"></span>
      <span class="gap"><span class="sr-only">"gap"</span></span>
    } else {
      <FaceIcon face={bar.cue.face}/>
      <span>{bar.cue.words}</span>
    }
  </div>
}

// A card, and its meaning beneath it.
view Column(tile: Tile, column: Int, line: Line, version: Version) {
  sign = family.book.sign(tile.card.sign)
  gap = version.gap_at(tile, sign, line.is_in_strip())
  size = line.size_of(tile, family.book)
  row = line.lane_count() + 1

  <div class="slot" style.grid-column={column} style.grid-row={row}>
    <PrintedCard sign={sign} has_reminder={tile.has_reminder} gap={gap} size={size}/>
    if version is :practice(_) and not needs_label(tile, sign, line.is_in_strip()) {
      <button
        class="gap-switch plain"
        aria-label="Leave a gap for {sign.label}"
        aria-pressed={gap != :nothing}
        on.click={choose_gap(tile.card.id, gap == :nothing)}
      ></button>
    }
  </div>

  // A meaning is the clue for an empty card, but would give away a label or a translation.
  if not sign.meaning.is_blank() and gap != :label and not version.blanks(:translations) {
    <p class="meaning" style.--face={size.face} style.grid-column={column} style.grid-row={row + 1}>
      {sign.meaning}
    </p>
  }
}

fn choose_gap(card: Int, is_gap: Bool) {
  family.change_sheet(sheet => sheet.gaps.chosen[card] = is_gap)
}

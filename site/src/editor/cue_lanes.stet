// The cues above a phrase's cards. Each cue has a lane, with a bar for each run of signs under it.
import icons { Icon }
import extra/panes/divider { Divider }
import widgets/menus
import ../face { FaceIcon }
import ../family/current
import ../family/family
import ../rules/cue { Cue }
import ../rules/phrase { End, Phrase, Span, cues_of, runs_of }

// The pixels from one card to the next, as phrase_editor.css lays them out.
const card_pitch = 112

// `scrolled` is how many pixels the cards are scrolled by.
pub view CueLanes(phrase: Phrase, scrolled: Int) {
  // Lanes go by name, and not by where their cues start, so that they don't swap as one is
  // stretched.
  for i, cue in cues_of(phrase.cards).sorted_by(cue => (Int(cue.face), cue.words[..])) key cue {
    <Lane phrase={phrase} cue={cue} id="lane-{phrase.id}-{i}" scrolled={scrolled}/>
  }
}

view Lane(phrase: Phrase, cue: Cue, id: HtmlName, scrolled: Int) {
  <div id={id} class="lane" data-face={cue.face} role="group" aria-label={cue.words} tabindex="-1">
    for i, card in phrase.cards if not card.cues.has(cue) {
      <button
        class="vacant plain"
        style.grid-column={i + 1}
        aria-label="Add {cue.words} to {family.book.sign(card.sign).label}"
        on.click={stretch(phrase.id, cue, none, Span { first: i, last: i })}
      >
        <Icon name={icons.plus}/>
      </button>
    }
    for i, run in runs_of(phrase.cards, cue) key i {
      <CueBar phrase={phrase} cue={cue} lane_id={id} run={run} scrolled={scrolled}/>
    }
  </div>
}

view CueBar(phrase: Phrase, cue: Cue, lane_id: HtmlName, run: Span, scrolled: Int) {
  // Nothing is saved until the handle is let go, so passing over another bar doesn't swallow it.
  var pulled: Span? = none
  var scrolled_at_grab = 0

  live shown = @pulled else run

  fn grab() {
    @pulled = none
    @scrolled_at_grab = scrolled
  }

  fn pull(end: End, pixels: Int) {
    cards = (pixels + scrolled - @scrolled_at_grab + card_pitch / 2).floor_div(card_pitch)
    @pulled = run.pulled(end, cards, phrase.cards.size)
  }

  fn let_go(end: End) {
    span = @pulled.take() else return
    stretch(phrase.id, cue, run, span)

    // If this bar has joined another, the end that was held is now on a different grip.
    cards = current.sheet.phrases.first_where(each => each.id == phrase.id)?.cards else return
    runs = runs_of(cards, cue)
    at = runs.find_where(each => each.has(span.first)) else return
    Window.focus_match("#{lane_id} [data-end={end.name}]", at)
    Window.scroll_into_view("card-{cards[runs[at].at(end)].id}")
  }

  // A bar begins in the same column as its first card.
  <div
    class="cue-bar"
    style.grid-column-start={@shown.first + 1}
    style.grid-column-end={@shown.last + 2}
  >
    for end in End.all {
      <Divider
        class="grip"
        data-end={end}
        label="{end.label} of {cue.words}"
        size={@shown.at(end) + 1}
        least={1}
        most={phrase.cards.size}
        step={card_pitch}
        on.grab={grab()}
        on.move={pull(end, value)}
        on.release={let_go(end)}
      />
    }
    <menus.Menu class="cue-name plain" aria-label="{cue.words} over {labels_under(phrase, @shown)}">
      view label() {
        <FaceIcon face={cue.face}/>
        <span>{cue.words}</span>
      }
      <menus.MenuItem on.click={stretch(phrase.id, cue, none, phrase.whole())}>
        "Cover the whole phrase"
      </menus.MenuItem>
      <menus.MenuItem on.click={stretch(phrase.id, cue, run, none)}>
        "Remove this cue"
      </menus.MenuItem>
    </menus.Menu>
  </div>
}

pub fn stretch(phrase: Int, cue: Cue, was: Span?, now: Span?) {
  family.change_phrase(phrase, it => it.stretch_cue(cue, was, now))
}

fn labels_under(phrase: Phrase, span: Span) -> Text {
  var labels = List<Text>()
  for i, card in phrase.cards {
    if span.has(i) { labels.push(family.book.sign(card.sign).label) }
  }

  labels.join(" ")
}

// The bars that show cues over one line of cards.
import ./cue { Cue }
import ./phrase { Card, Span, cues_of, runs_of }

// Lane 0 is nearest to the cards.
pub data Bar { cue: Cue, span: Span, lane: Int }

// Whether each card is under a bar for every cue that it has, and under no other.
pub spec fn cover_exactly(bars: [Bar], cards: [Card]) -> Bool {
  cover_no_more(bars, cards) and every card in cards {
    every cue in card.cues { show_all_of(bars, cards, cue) }
  }
}

spec fn cover_no_more(bars: [Bar], cards: [Card]) -> Bool {
  every bar in bars {
    bar.span.last < cards.size
      and every i in bar.span.first..=bar.span.last { cards[i].cues.has(bar.cue) }
  }
}

spec fn show_all_of(bars: [Bar], cards: [Card], cue: Cue) -> Bool {
  every i in 0..cards.size {
    if cards[i].cues.has(cue) {
      bars.any(bar => bar.cue == cue and bar.span.first <= i <= bar.span.last)
    }
  }
}

// Whether no bar is drawn on top of another.
pub spec fn are_apart(bars: [Bar]) -> Bool {
  every later in 0..bars.size {
    every earlier in 0..later {
      (a, b) = (bars[earlier], bars[later])
      a.lane != b.lane or a.span.last < b.span.first or b.span.last < a.span.first
    }
  }
}

pub fn bars_over(cards: [Card]) -> List<Bar> {
  claim cover_exactly(result, cards)
  claim are_apart(result)

  var bars = List<Bar>()
  for cue in cues_of(cards) { add_bars(edit bars, cards, cue) }

  bars
}

fn add_bars(edit bars: List<Bar>, cards: [Card], cue: Cue) {
  proved require cover_no_more(bars, cards) and are_apart(bars)
  claim cover_no_more(bars, cards) and are_apart(bars) and show_all_of(bars, cards, cue)
  claim every bar in old bars { bars.has(bar) }

  runs = runs_of(cards, cue)
  for done, span in runs {
    invariant every i in 0..done { bars.any(bar => bar.cue == cue and bar.span == runs[i]) }

    bars.push(Bar { cue, span, lane: lane_above(bars, span) })
  }
}

fn lane_above(bars: [Bar], span: Span) -> Int {
  claim every bar in bars {
    bar.lane < result or bar.span.last < span.first or span.last < bar.span.first
  }

  var lane = 0
  for bar in bars {
    if bar.span.first <= span.last and span.first <= bar.span.last {
      lane = max(lane, bar.lane + 1)
    }
  }

  lane
}

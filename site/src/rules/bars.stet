// The bars that show cues over cards. They get their lanes over a whole phrase, before it's cut
// into lines, so no break can move one to another lane.
import ./cue { Cue }
import ./phrase { Card, Span, cues_of, runs_of }

// Lane 0 is nearest to the cards.
pub data Bar { cue: Cue, span: Span, lane: Int }

// Whether each card is under a bar for every cue that it has, and under no other.
pub spec fn cover_exactly(bars: [Bar], cards: [Card]) -> Bool {
  cover_no_more(bars, cards) and every card in cards {
    every cue in card.cues { show_all_of(bars, cards, cue) }
  }
}

spec fn cover_no_more(bars: [Bar], cards: [Card]) -> Bool {
  every bar in bars {
    bar.span.last < cards.size
      and every i in bar.span.first..=bar.span.last { cards[i].cues.has(bar.cue) }
  }
}

spec fn show_all_of(bars: [Bar], cards: [Card], cue: Cue) -> Bool {
  every i in 0..cards.size {
    if cards[i].cues.has(cue) {
      bars.any(bar => bar.cue == cue and bar.span.first <= i <= bar.span.last)
    }
  }
}

// Whether no bar is drawn on top of another.
pub spec fn are_apart(bars: [Bar]) -> Bool {
  every later in 0..bars.size {
    every earlier in 0..later {
      (a, b) = (bars[earlier], bars[later])
      a.lane != b.lane or a.span.last < b.span.first or b.span.last < a.span.first
    }
  }
}

// Whether a cue never changes lanes from one card to the next.
pub spec fn are_level(bars: [Bar]) -> Bool {
  every a in bars {
    every b in bars {
      a.cue != b.cue
        or a.lane == b.lane
        or a.span.last + 1 < b.span.first
        or b.span.last + 1 < a.span.first
    }
  }
}

pub spec fn are_drawn_over(bars: [Bar], cards: [Card]) -> Bool {
  cover_exactly(bars, cards) and are_apart(bars) and are_level(bars)
}

// Whether each part lies along one of the bars, in its lane, if the parts' cards begin at `start`.
pub spec fn are_parts_of(parts: [Bar], bars: [Bar], start: Int) -> Bool {
  every part in parts {
    bars.any(bar => {
      bar.cue == part.cue
        and bar.lane == part.lane
        and bar.span.first <= start + part.span.first
        and start + part.span.last <= bar.span.last
    })
  }
}

// Whether the parts stay within a line, and leave out nothing that's over it.
spec fn are_all_over(parts: [Bar], bars: [Bar], line: Span) -> Bool {
  (every part in parts { line.first + part.span.last <= line.last }) and every bar in bars {
    every i in line.first..=line.last {
      if bar.span.has(i) {
        parts.any(part => part.cue == bar.cue and part.span.has(i - line.first))
      }
    }
  }
}

pub fn bars_over(cards: [Card]) -> List<Bar> {
  claim are_drawn_over(result, cards)

  var bars = List<Bar>()
  cues = cues_of(cards)
  for done, cue in cues {
    invariant every bar in bars { cues[..done].has(bar.cue) }

    add_bars(edit bars, cards, cue)
  }

  bars
}

// What's over the cards in `line`, with positions counted from its first.
pub fn cut_to(bars: [Bar], line: Span) -> List<Bar> {
  claim are_parts_of(result, bars, line.first) and are_all_over(result, bars, line)
  claim if are_apart(bars) { are_apart(result) }

  var parts = List<Bar>()
  for bar in bars {
    (first, last) = (max(bar.span.first, line.first), min(bar.span.last, line.last))
    if first <= last {
      parts.push(Bar { ..bar, span: Span { first: first - line.first, last: last - line.first } })
    }
  }

  parts
}

fn add_bars(edit bars: List<Bar>, cards: [Card], cue: Cue) {
  proved require cover_no_more(bars, cards) and are_apart(bars) and are_level(bars)
  proved require every bar in bars { bar.cue != cue }
  claim cover_no_more(bars, cards) and are_apart(bars) and are_level(bars)
  claim show_all_of(bars, cards, cue)
  claim every bar in old bars { bars.has(bar) }
  claim every bar in bars { bar.cue == cue or (old bars).has(bar) }

  runs = runs_of(cards, cue)
  for done, span in runs {
    invariant every i in 0..done { bars.any(bar => bar.cue == cue and bar.span == runs[i]) }
    invariant every bar in bars { bar.cue != cue or runs[..done].has(bar.span) }

    bars.push(Bar { cue, span, lane: lane_above(bars, span) })
  }
}

fn lane_above(bars: [Bar], span: Span) -> Int {
  claim every bar in bars {
    bar.lane < result or bar.span.last < span.first or span.last < bar.span.first
  }

  var lane = 0
  for bar in bars {
    if bar.span.first <= span.last and span.first <= bar.span.last {
      lane = max(lane, bar.lane + 1)
    }
  }

  lane
}

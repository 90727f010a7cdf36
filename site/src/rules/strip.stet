// Gathers a sheet's review strip from the sheets before it.
//
// Signs wait in a queue, and go to its back whenever a sheet shows them, in a phrase or in its own
// strip. So signs take turns, though learned ones only get the room that unfamiliar ones leave.

// What a strip needs to know of a sheet. `signs` has those of its review phrases, and then its own.
pub data Outline { signs: List<Int>, strip_size: Size }

pub fn Outline.shows(self, sign: Int) -> Bool { @signs.has(sign) }

pub spec fn has_no_repeats<T: Equal>(items: [T]) -> Bool {
  every later in 0..items.size {
    every earlier in 0..later { items[earlier] != items[later] }
  }
}

pub spec fn is_taught(sign: Int, sheets: [Outline]) -> Bool {
  sheets.any(sheet => sheet.shows(sign))
}

pub fn strip_signs(sheet: Outline, earlier: [Outline], learned: Set<Int>) -> List<Int> {
  claim every sign in result { is_taught(sign, earlier) and not sheet.shows(sign) }
  claim has_no_repeats(result) and result.size <= sheet.strip_size

  // The strip is only short if there's nothing more to review.
  claim result.size == sheet.strip_size or every sign: Int {
    if is_taught(sign, earlier) and not sheet.shows(sign) { result.has(sign) }
  }

  // Every unfamiliar sign goes ahead of every learned one.
  claim every at in 0..result.size {
    if learned.has(result[at]) {
      every sign: Int {
        if is_taught(sign, earlier) and not sheet.shows(sign) and not learned.has(sign) {
          result[..at].has(sign)
        }
      }
    }
  }

  var queue = List<Int>()
  for done, past in earlier {
    invariant every sign: Int { queue.has(sign) == is_taught(sign, earlier[..done]) }

    strip = next_in_line(queue, past, learned)
    send_to_back(edit queue, strip)
    send_to_back(edit queue, past.signs)
  }

  next_in_line(queue, sheet, learned)
}

// Signs that aren't learned yet go ahead of the rest.
fn next_in_line(queue: [Int], sheet: Outline, learned: Set<Int>) -> List<Int> {
  proved require has_no_repeats(queue)
  claim every sign in result { queue.has(sign) and not sheet.shows(sign) }
  claim has_no_repeats(result) and result.size <= sheet.strip_size
  claim result.size == sheet.strip_size
    or every sign in queue { sheet.shows(sign) or result.has(sign) }
  claim every at in 0..result.size {
    if learned.has(result[at]) {
      every sign in queue {
        sheet.shows(sign) or learned.has(sign) or result[..at].has(sign)
      }
    }
  }

  shown = Set.of(sheet.signs)
  waiting = queue.filter(sign => not shown.has(sign))
  var strip =
    waiting.filter(sign => not learned.has(sign)) + waiting.filter(sign => learned.has(sign))
  strip.truncate(sheet.strip_size)
  strip
}

fn send_to_back(edit queue: List<Int>, signs: [Int]) {
  proved require has_no_repeats(queue)
  claim has_no_repeats(queue)
  claim every sign: Int {
    queue.has(sign) == ((old queue).has(sign) or signs.has(sign))
  }

  moved = Set.of(signs)
  queue.retain(sign => not moved.has(sign))
  for at, sign in signs {
    invariant every other: Int {
      queue.has(other)
        == if signs.has(other) { not signs[at..].has(other) } else { (old queue).has(other) }
    }

    if not signs[at + 1..].has(sign) { queue.push(sign) }
  }
}

import ./passages { passages_of }
import ./samples { book_of }

// A star marks each card that has a reminder.
fn starred(phrases: Str, learned: Str = "") -> Text {
  book = book_of([phrases], learned: learned)
  tiles = tiles_of(passages_of(book.sheets, 0, [], []), book.learned())
  tiles
    .map(tile => book.sign(tile.card.sign).label + if tile.has_reminder { "*" } else { "" })
    .join(" ")
}

expect starred("") == ""
expect starred("MORE MORE MILK") == "MORE* MORE MILK*"
expect starred("YOU EAT,,EAT FINISH YOU", learned: "YOU") == "YOU EAT* EAT FINISH* YOU"
expect starred("milk,MILK") == "milk* milk"

// The field where labels are typed. It only ever suggests signs that the family has entered.
import text_search
import widgets/combobox { Combobox }
import ../family/current
import ../family/family
import ../family/text_fields { Subject, subject }

const most_suggestions = 8

// What's typed but not yet added, by its phrase. It's kept here, since a field goes whenever
// another sheet or screen is shown.
var drafts = Map<Subject, Text>()

// A draft goes with its phrase, whose id may go to a new one after an undo.
task drop_orphans {
  run while @drafts.any((phrase, _) => not is_in_book(phrase))

  @drafts.retain((phrase, _) => is_in_book(phrase))
}

fn is_in_book(phrase: Subject) -> Bool {
  phrase == subject(phrase.id) and family.book.has_phrase(phrase.id)
}

pub view SignField(phrase: Int, number: Int) {
  live typed = Text(@drafts.get(subject(phrase)) else "")

  // The last word is the one that's still being typed.
  live unfinished = Text(@typed.cut_last(' ').1 else @typed)
  live suggestions = labels_like(@unfinished)

  fn add(labels: Text) {
    id = phrase
    family.change(book => book.add_cards(id, labels))
    _ = @drafts.swap_remove(subject(id))

    // In a long phrase, the new cards may be out of sight.
    last_card = current.sheet.phrases.first_where(each => each.id == id)?.cards.last()
    if last_card is some(card) { Window.scroll_into_view("card-{card.id}") }
  }

  <form on.submit={add(@typed)}>
    <Combobox
      id="add-signs-{phrase}"
      aria-label="Signs to add to phrase {number}"
      placeholder="Type sign labels, then Enter"
      autocapitalize="characters"
      spellcheck="false"
      no_options=""
      text={@typed}
      options={@suggestions}
      on.input={@drafts[subject(phrase)] = value}
      on.pick={add("{@typed.strip_suffix(@unfinished) else ""}{value}")}
    >
      view row(label) { {label} }
    </Combobox>
    <button aria-label="Add to phrase {number}" disabled={@typed.is_blank()}>"Add"</button>
  </form>
}

fn labels_like(typed: Str) -> List<Text> {
  if typed.is_empty() { return [] }
  var labels = family.book.signs.values().map(sign => sign.label)
  labels.retain(label => text_search.contains(label, typed))
  labels.sort_by(label => label.size)
  labels.truncate(most_suggestions)
  labels
}

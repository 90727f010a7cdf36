// Says that the example is only an example, for as long as it's the book that's open.
import ../family/family
import ../family/replacing { Question, replace_book }
import ../rules/book { Book }
import ./lessons { example_book }

const losing_changes = Question {
  title: "Start with an empty book?",
  detail: "The example goes, along with the changes you've made to it.",
  accept: "Start empty",
}

pub view Welcome() {
  fn start_afresh() {
    question = if family.book == example_book() { none } else { some(losing_changes) }
    if await replace_book(Book.blank(), question) { Window.focus("sheet-title") }
  }

  <aside class="welcome">
    <h2>"Put this week's signs on the fridge"</h2>
    <p>
      "Here's an example to play with. Drag the ends of a facial cue, press a card to sketch it, "
      "or mark a new sign as learned and watch its reminder fold away. "
      "The real signs should come from your Deaf teacher."
    </p>
    <div class="row">
      <button class="primary" on.click={await start_afresh()}>"Start our own book"</button>
      <button class="ghost" on.click={family.change(book => book.is_example = false)}>
        "Keep this one as ours"
      </button>
    </div>
  </aside>
}

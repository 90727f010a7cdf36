// One phrase: its translation, its cards and the field that adds more.
import icons { Icon }
import extra/sortable { Sortable }
import ../family/family
import ../family/text_fields { undoable }
import ../rules/phrase { Card, Phrase, ReviewChoice }
import ../signs/sign_face { SignFace }
import ./cue_lanes { CueLanes }
import ./cue_menu { CueMenu }
import ./sign_field { SignField }

pub view PhraseEditor(phrase: Phrase, number: Int) {
  id = phrase.id

  <article class="phrase" aria-label="Phrase {number}">
    <header>
      <span class="phrase-number">"{number}"</span>
      <input
        key={undoable(id)}
        aria-label="Translation of phrase {number}"
        placeholder="What it means, in your own words"
        maxlength="200"
        autocomplete="off"
        value={phrase.translation}
        on.input={family.change_phrase(id, it => it.translation = copy value, field: "translation")}
      />
      <button
        class="ghost icon"
        aria-label="Remove phrase {number}"
        data-tip="Remove this phrase"
        on.click={family.change(book => book.remove_phrase(id))}
      >
        <Icon name={icons.trash_2}/>
      </button>
    </header>
    if phrase.cards.is_empty() {
      <p class="hint">
        "Type your teacher's labels in the order they're signed, with a space between each."
      </p>
    } else {
      <Track phrase={phrase} number={number}/>
    }
    <footer>
      <SignField phrase={id} number={number}/>
      <CueMenu phrase={phrase} number={number}/>
      <label class="review-choice">
        "Review"
        <select
          aria-label="Review of phrase {number}"
          value={phrase.review}
          on.change={family.change_phrase(id, it => it.review = value)}
        >
          for choice in ReviewChoice.all { <option value={choice.name}>{choice.label}</option> }
        </select>
      </label>
      <label>
        <input
          type="checkbox"
          aria-label="On the practice sheet: phrase {number}"
          checked={phrase.is_practiced}
          on.change={family.change_phrase(id, it => it.is_practiced = checked)}
        />
        "On the practice sheet"
      </label>
    </footer>
  </article>
}

view Track(phrase: Phrase, number: Int) {
  var scrolled = 0

  <div class="track" on.scroll={@scrolled = event.left.round().to_int() else panic("no distance")}>
    <CueLanes phrase={phrase} scrolled={@scrolled}/>
    <Cards phrase={phrase} number={number}/>
  </div>
}

view Cards(phrase: Phrase, number: Int) {
  id = phrase.id

  <Sortable
    class="cards"
    label="Signs of phrase {number}"
    flow={:across}
    items={phrase.cards}
    id={card => card.id}
    name={card => family.book.sign(card.sign).label}
    on.move={family.change_phrase(id, it => value.apply(edit it.cards, card => card.id))}
  >
    view row(card) { <SignCard card={card} phrase={id}/> }
  </Sortable>
}

view SignCard(card: Card, phrase: Int) {
  sign = family.book.sign(card.sign)

  <div id="card-{card.id}" class="sign-card">
    <SignFace sign={sign}/>
    <button
      class="remove plain"
      aria-label="Remove {sign.label}"
      on.click={family.change(book => book.remove_card(phrase, card.id))}
    >
      <Icon name={icons.x}/>
    </button>
  </div>
}

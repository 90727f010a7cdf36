// Every sign in the book, and how many of them the family has learned.
import text_search
import ../family/family
import ../rules/sign { Sign }
import ./sign_face { SignFace }

table Filter | label: Str {
  every      | "All"
  unfamiliar | "New"
  learned    | "Learned"
}

pub view Library() {
  var search = ""
  var filter = Filter.every

  live signs = family.book.signs.values().sorted_by(sign => text_search.fold(sign.label))
  live learned_count = @signs.count(sign => sign.is_learned)
  live found = @signs.filter(sign => is_found(sign, @search.trim(), @filter))

  <section class="library">
    <header>
      <hgroup>
        <h2>"Our signs"</h2>
        if not @signs.is_empty() {
          <p class="tally">
            <progress
              aria-label="Signs learned"
              value={@learned_count}
              max={@signs.size}
            ></progress>
            "{@learned_count} of {@signs.size} learned"
          </p>
        }
      </hgroup>
      <input type="search" aria-label="Find a sign" placeholder="Find a sign" value={edit @search}/>
      <div class="segmented" role="group" aria-label="Signs to show">
        for choice in Filter.all {
          <button aria-pressed={@filter == choice} on.click={@filter = choice}>
            {choice.label}
          </button>
        }
      </div>
    </header>
    if @signs.is_empty() {
      <p class="empty">"The signs that you put on your sheets will gather here."</p>
    } else if @found.is_empty() {
      <p class="empty">"None of your signs match."</p>
    }
    <ul tabindex="-1">
      for sign in @found { <Entry sign={sign}/> }
    </ul>
  </section>
}

view Entry(sign: Sign) {
  id = sign.id
  sheets = family.book.sheets_showing(id)

  <li>
    <div class="entry"><SignFace sign={sign}/></div>
    if sheets > 0 {
      <small>"On {sheets.with_noun("sheet", "sheets")}"</small>
    } else {
      <small>
        "On no sheet. "
        <button
          class="link"
          aria-label="Delete {sign.label}"
          on.click={family.change(book => book.remove_sign(id))}
        >
          "Delete"
        </button>
      </small>
    }
  </li>
}

fn is_found(sign: Sign, search: Str, filter: Filter) -> Bool {
  (filter == :every or sign.is_learned == (filter == :learned))
    and (text_search.contains(sign.label, search) or text_search.contains(sign.meaning, search))
}

// Where a sign is described. Changes are saved as they're made, so closing it never loses any.
import ../family/family
import ../family/text_fields { subject }
import ../rules/book { LabelProblem }
import ../rules/sign { Sign }
import ../sketch/pad { SketchPad }
import ./double_press { GuardedDialog }

// The open sign's id, and the click that opened it.
var opened: (Int, PointerEvent)? = none

pub fn open_sign(id: Int, click: PointerEvent) { @opened = (id, click) }

// Another tab may remove the open sign, and after an undo its id may go to a different one.
task close_if_gone {
  run while @opened is some((id, _)) and not family.book.signs.has(id)

  @opened = none
}

pub view SignDialog() {
  if @opened is some((id, click)) and family.book.signs.get(id) is some(sign) {
    <SignForm key={subject(id)} sign={sign} opened_by={click}/>
  }
}

view SignForm(sign: Sign, opened_by: PointerEvent) {
  // The label is only saved once it's finished, since one that's half typed may be another sign's.
  var draft: Text? = none

  live label = @draft else sign.label
  live problem = family.book.label_problem(sign.id, @label)

  fn save_label() {
    if @problem is not none { return }
    (id, typed) = (sign.id, @draft.take() else return)
    family.change(book => book.relabel(id, typed))
  }

  fn close() {
    save_label()
    @opened = none
  }

  <GuardedDialog
    class="sign-dialog"
    aria-label="The sign {sign.label}"
    opened_by={opened_by}
    on.close={close()}
  >
    view content(is_stray) {
      <form on.submit={if @problem is none { close() } else { Window.focus("sign-label") }}>
        <SketchPad
          sketch={sign.sketch}
          ignores_pointer={is_stray}
          on.change={family.change_sign(sign.id, it => it.sketch = copy value)}
        />
        <div class="details">
          <label>
            "Teacher's label"
            <input
              id="sign-label"
              autocomplete="off"
              spellcheck="false"
              aria-invalid={@problem is not none}
              value={@label}
              on.input={@draft = value}
              on.change={save_label()}
            />
          </label>
          if @problem is some(problem) {
            <p class="danger" role="alert">"{explain(problem)} For now it's still {sign.label}."</p>
          }
          <Details sign={sign}/>
        </div>
        <footer><button class="primary">"Done"</button></footer>
      </form>
    }
  </GuardedDialog>
}

view Details(sign: Sign) {
  <label>
    "Meaning, to print under the card"
    <input
      maxlength="40"
      autocomplete="off"
      placeholder="Optional"
      value={sign.meaning}
      on.input={family.change_sign(sign.id, it => it.meaning = copy value, field: "meaning")}
    />
  </label>
  <label>
    "Reminder of how to sign it"
    <textarea
      maxlength="240"
      placeholder="The hand's shape, where it starts and how it moves"
      value={sign.note}
      on.input={family.change_sign(sign.id, it => it.note = copy value, field: "note")}
    ></textarea>
  </label>
  <label>
    <input
      type="checkbox"
      role="switch"
      checked={sign.is_learned}
      on.change={family.change_sign(sign.id, it => it.is_learned = checked)}
    />
    "We've learned this sign"
  </label>
  <small class="muted">
    if sign.is_learned {
      "It prints as a plain card, on every sheet."
    } else {
      "Each sheet gives it a reminder box, the first time it's used."
    }
  </small>
}

table explain(problem: LabelProblem) -> Str {
  :blank     => "A sign needs a label."
  :has_space => "Join a label's words with hyphens, as in THANK-YOU."
  :taken     => "Another sign has that label."
}

// A sign's card on the screen. Pressing it opens the sign, and its foot says whether it's learned.
import icons { Icon }
import ../family/family
import ../rules/sign { Sign }
import ../sketch/drawing { Drawing }
import ./sign_dialog { open_sign }

pub view SignFace(sign: Sign) {
  <button
    class="open plain"
    aria-label="Sketch and describe {sign.label}"
    on.click={open_sign(sign.id, event)}
  >
    if sign.sketch.is_blank() {
      <span class="picture unsketched"><Icon name={icons.pencil}/>"Sketch it"</span>
    } else {
      <span class="picture"><Drawing sketch={sign.sketch}/></span>
    }
    <span class="label">{sign.label}</span>
  </button>
  <button
    class="learned plain"
    aria-label="{sign.label} is learned"
    aria-pressed={sign.is_learned}
    on.click={family.change_sign(sign.id, it => it.is_learned = not it.is_learned)}
  >
    if sign.is_learned {
      <Icon name={icons.check}/> "Learned"
    } else {
      <Icon name={icons.sparkles}/> "New"
    }
  </button>
}

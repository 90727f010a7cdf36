// A dialog opens under the pointer, so the rest of a double click or tap lands on whatever is
// there. Stet only keeps it from buttons and the like, and only for half a second.
import browser
import widgets/dialog

// A press is the rest of a click if it's this soon after it, and within this many pixels. A finger
// or a stylus doesn't come down in quite the same place twice.
const longest_pause_ms = 500.0
const mouse_reach = 8.0
const touch_reach = 48.0

// A dialog in which the rest of the click that opened it clicks nothing. Its content is told
// whether the latest press was such a stray one, for anything that goes by other events.
pub view GuardedDialog(opened_by: PointerEvent, content: view(Bool), on.close, ...dialog) {
  var has_had_own_press = false
  var is_stray = false

  fn note_press(press: PointerEvent) {
    @is_stray = not @has_had_own_press and is_rest_of(opened_by, press)
  }

  // A computer may be set to allow a slower double click. Only the mousedown that follows says so.
  fn note_count(press: MouseEvent) {
    if not @has_had_own_press and press.detail > 1 { @is_stray = true }
    if @is_stray { press.prevent_default() } else { @has_had_own_press = true }
  }

  // A click by the keyboard has no count.
  fn drop_if_stray(click: MouseEvent) {
    if @is_stray and click.detail > 0 {
      click.prevent_default()
      click.stop_propagation()
    }
  }

  fn listen(to: HTMLElement) {
    to.on_mousedown(press => note_count(press), capture: true)
    to.on_click(click => drop_if_stray(click), capture: true)
  }

  <dialog.Dialog
    on.mount={listen(element)}
    on.pointerdown={note_press(event)}
    on.close={on.close()}
    ...
  >
    content(@is_stray)
  </dialog.Dialog>
}

fn is_rest_of(click: PointerEvent, press: PointerEvent) -> Bool {
  reach = if press.touch or press.pen { touch_reach } else { mouse_reach }
  press.time_stamp - click.time_stamp <= longest_pause_ms
    and (press.client_x - click.client_x).hypot(press.client_y - click.client_y) <= reach
}

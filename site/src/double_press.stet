// A dialog opens under the pointer, so the rest of a double click or tap lands on whatever is
// there. Stet only keeps it from buttons and the like, and only for half a second.
import browser

// The click that opened the dialog, until there has been a separate press.
var opening: PointerEvent? = none

// Whether the latest press in the dialog was only the rest of that click.
pub var is_left_over = false

pub fn begin(click: PointerEvent) {
  @opening = click
  @is_left_over = false
}

// A finger doesn't come down in quite the same place twice.
pub fn note_press(press: PointerEvent) {
  reach = if press.touch or press.pen { 48.0 } else { 8.0 }
  @is_left_over = @opening is some(click)
    and press.time_stamp - click.time_stamp <= 500.0
    and (press.client_x - click.client_x).hypot(press.client_y - click.client_y) <= reach
}

// Keeps a left-over press from clicking. What goes by other events has to ask `is_left_over`.
pub fn guard(dialog: HTMLElement) {
  dialog.on_mousedown(press => note_count(press), capture: true)
  dialog.on_click(click => drop_if_left_over(click), capture: true)
}

// A computer may be set to allow a slower double click. Only the mousedown that follows says so.
fn note_count(press: MouseEvent) {
  if @opening is not none and press.detail > 1 { @is_left_over = true }
  if @is_left_over { press.prevent_default() } else { @opening = none }
}

// A click by the keyboard has no count.
fn drop_if_left_over(click: MouseEvent) {
  if @is_left_over and click.detail > 0 {
    click.prevent_default()
    click.stop_propagation()
  }
}

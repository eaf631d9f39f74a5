// How the Bleat button, the field and the cards answer a press. Timing is the game, so a press
// bleats as it goes down, and letting go never does.
import browser
import ./game
import ./speaker

// A finger and a pen's tip count as the main button.
const main_button = 0

// The browser sends its click within this many milliseconds of a pointer's coming up.
const click_lag = 500.0

// For this many milliseconds after a click closes a dialog, a press is taken to be meant for it.
const double_click_time = 500.0

var pressed_at = 0.0
var let_go_at: F64? = none
var dialog_closed_at: F64? = none

fn is_stray(pressed_at: F64) -> Bool {
  @dialog_closed_at is some(time) and pressed_at - time < double_click_time
}

// Enter and Space click too, but their clicks have no count.
fn is_by_key(click: PointerEvent) -> Bool { click.click_count == 0 }

// This hears a click in or around a dialog, once the dialog has acted on it.
pub fn dialog_click(event: PointerEvent) {
  if game.overlay is none and not is_by_key(event) { @dialog_closed_at = event.time_stamp }
}

pub fn pointer_down(event: PointerEvent) {
  if event.button == main_button and not is_stray(event.time_stamp) { game.bleat() }
}

pub fn mouse_down(event: PointerEvent) {
  if is_another_button_held(event) { pointer_down(event) }
}

// While one is, the main button sends neither a pointerdown nor a pointerup.
fn is_another_button_held(event: PointerEvent) -> Bool {
  browser.event_of(event.handle)?.as<MouseEvent>() is some(mouse) and mouse.buttons > 1
}

// The whole page listens for these three, since a phone may give a near miss's click to a control.
pub fn page_pointer_down(event: PointerEvent) { @pressed_at = event.time_stamp }

pub fn page_mouse_down(event: PointerEvent) {
  if is_another_button_held(event) { page_pointer_down(event) }
}

pub fn page_pointer_up(event: PointerEvent) {
  @let_go_at = event.time_stamp
  speaker.wake()
}

// A screen reader's click may have a count, and then differs from a pointer's only in that nothing
// has just come up.
fn ends_a_press(click: PointerEvent) -> Bool {
  has_let_go = @let_go_at.take() is some(time) and click.time_stamp - time < click_lag
  has_let_go or is_another_button_held(click)
}

// Enter and a screen reader can click without a pointer.
pub fn click(event: PointerEvent) {
  was_pressed = ends_a_press(event)
  if is_by_key(event) or not (was_pressed or is_stray(event.time_stamp)) { game.bleat() }
}

// A card backs its dog as a press comes up, but a stray press is known by when it went down.
pub fn card_click(event: PointerEvent) {
  began_at = if ends_a_press(event) { @pressed_at } else { event.time_stamp }
  if is_stray(began_at) and not is_by_key(event) { event.prevent_default() }
}

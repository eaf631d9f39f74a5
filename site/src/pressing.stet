// How the Bleat button and the field answer a press. Timing is the game, so a press bleats as it
// goes down, and letting go never does.
import browser
import ./game
import ./speaker

// A finger and a pen's tip count as the main button.
const main_button = 0

// The browser sends its click within this many milliseconds of a pointer's coming up.
const click_lag = 500.0

var let_go_at: F64? = none

pub fn pointer_down(event: PointerEvent) {
  if event.button == main_button { game.bleat() }
}

pub fn mouse_down(event: PointerEvent) {
  if is_another_button_held(event) { pointer_down(event) }
}

// While one is, the main button sends neither a pointerdown nor a pointerup.
fn is_another_button_held(event: PointerEvent) -> Bool {
  browser.event_of(event.handle)?.as<MouseEvent>() is some(mouse) and mouse.buttons > 1
}

// The whole page listens for this, since a phone may give a near miss's click to the button.
pub fn pointer_up(event: PointerEvent) {
  @let_go_at = event.time_stamp
  speaker.wake()
}

// Enter and a screen reader can click without a pointer. Enter's click has no count, but a screen
// reader's may have one, and then differs from a pointer's only in that nothing has just come up.
pub fn click(event: PointerEvent) {
  has_let_go = @let_go_at.take() is some(time) and event.time_stamp - time < click_lag
  if event.click_count == 0 or not (has_let_go or is_another_button_held(event)) { game.bleat() }
}

// Shift+Space isn't a shortcut, so it would click the button as it came up.
pub fn key_up(event: KeyEvent) {
  if event.key == " " { event.prevent_default() }
}

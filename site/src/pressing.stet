// What a click or a tap does. What a key does is in keys.stet.
//
// - Timing is the game, so a press in a `BleatZone` bleats as it goes down, and letting go never
//   does. A click that comes with no press, from Enter or a screen reader, bleats too.
// - For 0.5 s after a click closes a dialog, which `note_closing_click` hears, a press is stray:
//   it's taken to be the rest of a double click. It doesn't bleat, and `ignore_if_stray` keeps it
//   from backing a dog.
// - Both rules need to know when the pointer last went down and came up, which `GamePage` notes.
import browser
import ./game
import ./keys
import ./minutes
import ./rules/sitting { Sitting }
import ./speaker

// A finger and a pen's tip count as the main button.
const main_button = 0

// The browser sends its click within this many milliseconds of a pointer's coming up.
const click_lag = 500.0

// For this many milliseconds after a click closes a dialog, a press is taken to be meant for it.
const double_click_time = 500.0

var pressed_at = 0.0
var let_go_at: F64? = none
var dialog_closed_at: F64? = none

// The whole page listens for the pointer, since a phone may give a near miss's click to a control.
pub view GamePage(children: view(), ...main) {
  fn note_letting_go(event: PointerEvent) {
    @let_go_at = event.time_stamp
    speaker.wake()
  }

  <main
    ...
    on.keydown={keys.run_shortcut(event)}
    on.pointerdown={@pressed_at = event.time_stamp}
    on.mousedown={if is_another_button_held(event) { @pressed_at = event.time_stamp }}
    on.pointerup={note_letting_go(event)}
  >
    children()
  </main>
}

// A press on anything in here bleats. It has no box of its own.
pub view BleatZone(children: view()) {
  fn bleat_on_press(press: PointerEvent) {
    if press.button == main_button and not is_stray(press.time_stamp) { game.bleat() }
  }

  fn bleat_unless_pressed(click: PointerEvent) {
    was_pressed = ends_a_press(click)
    if is_by_key(click) or not (was_pressed or is_stray(click.time_stamp)) { game.bleat() }
  }

  <div
    role="presentation"
    style.display="contents"
    on.pointerdown={bleat_on_press(event)}
    on.mousedown={if is_another_button_held(event) { bleat_on_press(event) }}
    on.click={bleat_unless_pressed(event)}
  >
    children()
  </div>
}

// This hears a click in or around a dialog, once the dialog has acted on it.
pub fn note_closing_click(click: PointerEvent) {
  // It hears the recount's clicks too, so it keeps to the claims of `RecountSheet`.
  claim never uses Sitting.new
  claim never uses Sitting.back
  claim never uses Sitting.bleat
  claim never uses Sitting.advance
  claim never uses Sitting.hand_over
  claim never uses minutes.save_result
  claim never uses minutes.dissolve
  claim never uses speaker.play

  if game.overlay is none and not is_by_key(click) { @dialog_closed_at = click.time_stamp }
}

// This is for a control that acts as a press comes up, as a dog's card does. A stray press is known
// by when it went down.
pub fn ignore_if_stray(click: PointerEvent) {
  began_at = if ends_a_press(click) { @pressed_at } else { click.time_stamp }
  if is_stray(began_at) and not is_by_key(click) { click.prevent_default() }
}

fn is_stray(pressed_at: F64) -> Bool {
  @dialog_closed_at is some(time) and pressed_at - time < double_click_time
}

// Enter and Space click too, but their clicks have no count.
fn is_by_key(click: PointerEvent) -> Bool { click.click_count == 0 }

// A screen reader's click may have a count, and then differs from a pointer's only in that nothing
// has just come up.
fn ends_a_press(click: PointerEvent) -> Bool {
  has_let_go = @let_go_at.take() is some(time) and click.time_stamp - time < click_lag
  has_let_go or is_another_button_held(click)
}

// While one is, the main button sends a mousedown, but neither a pointerdown nor a pointerup.
fn is_another_button_held(event: PointerEvent) -> Bool {
  browser.event_of(event.handle)?.as<MouseEvent>() is some(mouse) and mouse.buttons > 1
}

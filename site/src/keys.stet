// What a key does. It goes first to the control that has the focus, and then to the page's
// shortcuts, unless that control keeps it. So what Space does depends on where the focus is:
//
// - In a dialog it works the dialog's own controls, since no key gets out of a dialog.
// - On the Recount button it opens the recount, since that button calls `keep_space`.
// - On a `Tool` that you reached by the keyboard, it works that tool.
// - Anywhere else it gets to `run_shortcut`, and bleats as it goes down. That includes the Bleat
//   button, where `ignore_space_release` keeps it from bleating again as it comes up.
//
// Enter isn't a shortcut. It clicks the button that has the focus, and clicks are in pressing.stet.
import browser
import widgets/shortcuts { Command }
import ./game
import ./rules/dog { Dog }
import ./speaker

type Key = bleat | recount | notes | mute | back(Dog)

live commands = [
  Command { id: Key.bleat, label: "Bleat", keys: "space" },
  Command { id: Key.recount, label: "Recount", keys: "r" },
  Command { id: Key.notes, label: "How to play", keys: "?" },
  Command { id: Key.mute, label: "Mute", keys: "m" },
]
  + game.poll.election.parade.dogs.map(dog => {
    Command { id: Key.back(dog), label: "Back the {dog.title}", keys: "{Int(dog) + 1}" }
  })

var listener = shortcuts.Listener()

pub fn run_shortcut(event: KeyEvent) {
  command = @listener.press(event, @commands) else return

  // A key that's held down mustn't spend one breath after another, or turn the sound on and off.
  if event.repeat { return }
  match command {
    :bleat => game.bleat()
    :recount => game.open_recount()
    :notes => game.show(:notes)
    :mute => speaker.toggle()
    :back(dog) => game.back(dog)
  }
}

// Shift+Space isn't a shortcut, so it would click the Bleat button as it came up.
pub fn ignore_space_release(event: KeyEvent) {
  if event.key == " " { event.prevent_default() }
}

// The page would take Space for a bleat, so it isn't told of one that's pressed on this control.
pub fn keep_space(event: KeyEvent) { event.stop_propagation() }

// A button in the header. Space works it if you reached it by the keyboard, and otherwise bleats.
pub view Tool(label: Str, children: view(), on.press, opens_dialog: Bool = false) {
  // The browser's :focus-visible can't tell us this, since any key turns it on.
  var was_pointed_at = false

  // A dialog waits for the button's own click as Space comes up, or a held Space would close it.
  live waits_for_click = opens_dialog and not @was_pointed_at

  fn space_down(event: KeyEvent) {
    if @was_pointed_at { return }
    keep_space(event)
    if @waits_for_click { return }
    event.prevent_default()
    if not event.repeat { on.press() }
  }

  // A blur comes when the window loses the focus too, but then the button stays the active element.
  fn blur() {
    if document.active_element?.aria_label != label { @was_pointed_at = false }
  }

  <button
    class="ghost icon"
    aria-label={label}
    data-tip={label}
    on.click={on.press()}
    on.mousedown={@was_pointed_at = true}
    on.blur={blur()}
    on.keydown.space={space_down(event)}
    on.keyup.space={if not @waits_for_click { event.prevent_default() }}
  >
    children()
  </button>
}

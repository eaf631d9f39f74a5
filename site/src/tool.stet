// A button in the header. Space works it if you reached it by the keyboard, and otherwise bleats.
import browser

pub view Tool(label: Str, children: view(), on.press, opens_dialog: Bool = false) {
  // The browser's :focus-visible can't tell us this, since any key turns it on.
  var was_pointed_at = false

  // A dialog waits for the button's own click as Space comes up, or a held Space would close it.
  live waits_for_click = opens_dialog and not @was_pointed_at

  fn space_down(event: KeyEvent) {
    if @was_pointed_at { return }
    event.stop_propagation()
    if @waits_for_click { return }
    event.prevent_default()
    if not event.repeat { on.press() }
  }

  // A blur comes when the window loses the focus too, but then the button stays the active element.
  fn blur() {
    if document.active_element?.aria_label != label { @was_pointed_at = false }
  }

  <button
    class="ghost icon"
    aria-label={label}
    data-tip={label}
    on.click={on.press()}
    on.mousedown={@was_pointed_at = true}
    on.blur={blur()}
    on.keydown.space={space_down(event)}
    on.keyup.space={if not @waits_for_click { event.prevent_default() }}
  >
    children()
  </button>
}

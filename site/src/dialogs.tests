import test_tabs { BrowserTab, css, wait }
import ./playing { breaths_left, field, open_election, open_game }

with test_tabs

fn is_in_view(tab: BrowserTab, target: Str) -> Bool {
  (frame, box) = (tab.bounding_box(css("dialog")), tab.bounding_box(target))
  0.0 <= frame.y <= box.y and box.y + box.height <= frame.y + frame.height
}

test "on a phone held sideways, the record and the notes open at their headings" {
  set_time_limit(3m)
  (button, heading, opening) = each(
    ("The record", "The record so far", "Paddock"),
    ("How to play", "General notes", "You are the solid white sheep."),
  )
  tab = open_game()
  tab.resize(844, 390)
  tab.click(button)
  expect is_in_view(tab, css("h2", text: heading))
  expect is_in_view(tab, css("dialog li", showing: opening))
}

fn open(tab: BrowserTab, overlay: game.Overlay) {
  match overlay {
    :notes => tab.click("How to play")
    :record => tab.click("The record")
    :dissolution => for button in ["The record", "Start over"] { tab.click(button) }
    :recount => {
      tab.press("space")
      wait(6s)
      tab.press("r")
    }
  }
}

test "every dialog opens at its top in any window, and scrolls to its last line and its buttons" {
  set_time_limit(5m)
  (width, height) = each((1280, 800), (844, 390), (568, 260), (320, 480))
  tab = open_game()
  tab.resize(width, height)
  for overlay in game.Overlay.all {
    open(tab, overlay)
    expect is_in_view(tab, css("dialog h2"))

    // The recount scrolls only its findings, so that its drawing stays in view.
    tab.scroll_by(css(if overlay == :recount { ".findings" } else { "dialog" }), 0.0, 2000.0)
    wait(400ms)
    last_line = css("dialog p:last-of-type")
    expect is_in_view(tab, last_line)
    for button in tab.texts(css("dialog button")) {
      expect is_in_view(tab, button)
        and not tab.bounding_box(button).overlaps(tab.bounding_box(last_line))
    }

    tab.press("escape")
  }
}

test "Enter or Space closes the record as it opens, and Start over has to be tabbed to" {
  set_time_limit(3m)
  key = each("enter", "space")
  tab = open_election(:farmyard, none)
  tab.resize(844, 390)
  tab.click("The record")
  tab.press(key)
  expect tab.count(css("dialog")) == 0
  expect field(tab).starts_with("The Farmyard") and breaths_left(tab) == "3 breaths"

  tab.click("The record")
  tab.press("shift+tab")
  expect tab.is_focused("Start over") and is_in_view(tab, "Start over")
}

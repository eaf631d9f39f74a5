import test_tabs { BrowserTab, css, role, wait }
import ./playing { breaths_left, field, hear, open_election, open_game, rise_through, tallies }
import ./rules/dog { Dog }
import ./vector { Vector, xy }

with test_tabs

fn is_in_view(tab: BrowserTab, target: Str) -> Bool {
  (frame, box) = (tab.bounding_box(css("dialog")), tab.bounding_box(target))
  0.0 <= frame.y <= box.y and box.y + box.height <= frame.y + frame.height
}

test "on a phone held sideways, the record and the notes open at their headings" {
  set_time_limit(3m)
  (button, heading, opening) = each(
    ("The record", "The record so far", "Paddock"),
    ("How to play", "General notes", "You are the solid white sheep."),
  )
  tab = open_game()
  tab.resize(844, 390)
  tab.click(button)
  expect is_in_view(tab, css("h2", text: heading))
  expect is_in_view(tab, css("dialog li", showing: opening))
}

fn open(tab: BrowserTab, overlay: game.Overlay) {
  match overlay {
    :notes => tab.click(role(:button, "How to play"))
    :record => tab.click(role(:button, "The record"))
    :dissolution => for button in ["The record", "Start over"] { tab.click(role(:button, button)) }
    :recount => {
      tab.press("space")
      wait(6s)
      tab.press("r")
    }
  }
}

test "every dialog opens at its top in any window, and scrolls to its last line and its buttons" {
  set_time_limit(5m)
  (width, height) = each((1280, 800), (844, 390), (568, 260), (320, 480))
  tab = open_game()
  tab.resize(width, height)
  for overlay in game.Overlay.all {
    open(tab, overlay)
    expect is_in_view(tab, css("dialog h2"))

    // The recount scrolls only its findings, so that its drawing stays in view.
    tab.scroll_by(css(if overlay == :recount { ".findings" } else { "dialog" }), 0.0, 2000.0)
    wait(400ms)
    last_line = css("dialog p:last-of-type")
    expect is_in_view(tab, last_line)
    for button in tab.texts(css("dialog button")) {
      expect is_in_view(tab, button)
        and not tab.bounding_box(button).overlaps(tab.bounding_box(last_line))
    }

    tab.press("escape")
  }
}

test "Enter or Space closes the record as it opens, and Start over has to be tabbed to" {
  set_time_limit(3m)
  key = each("enter", "space")
  tab = open_election(:farmyard, none)
  tab.resize(844, 390)
  tab.click("The record")
  tab.press(key)
  expect tab.count(css("dialog")) == 0
  expect field(tab).starts_with("The Farmyard") and breaths_left(tab) == "3 breaths"

  tab.click("The record")
  tab.press("shift+tab")
  expect tab.is_focused("Start over") and is_in_view(tab, "Start over")
}

type Pointer = mouse | finger

// Presses whatever is at this point of the window.
fn press_at(tab: BrowserTab, pointer: Pointer, point: Vector, held: Duration = 0s) {
  layer = css(if tab.count(css("dialog")) == 0 { "html" } else { "dialog" })
  box = tab.bounding_box(layer)
  (x, y) = (point.x - box.x, point.y - box.y)
  match pointer {
    :mouse => {
      tab.point_at(layer, x, y)
      tab.pointer_down()
      wait(held)
      tab.pointer_up()
    }
    :finger => {
      tab.finger_down(layer, x, y)
      wait(held)
      tab.finger_up()
    }
  }
}

fn middle_of(tab: BrowserTab, target: Str) -> Vector {
  box = tab.bounding_box(target)
  xy(box.x + box.width / 2.0, box.y + box.height / 2.0)
}

fn press_twice(tab: BrowserTab, pointer: Pointer, button: Str) {
  point = middle_of(tab, button)
  press_at(tab, pointer, point)
  wait(120ms)
  press_at(tab, pointer, point)
}

test "a double click on Dissolve leaves the new career its three breaths" {
  set_time_limit(3m)
  tab = open_election(:farmyard, Dog.collie)
  open(tab, :dissolution)
  wait(1s)
  press_twice(tab, :mouse, "Dissolve")
  expect breaths_left(tab) == "3 breaths"
  wait(6s)
  expect tallies(tab) == ["0/14", "0/14", "0/14"]
}

test "a double click or tap on Keep bleating, Understood or Cancel doesn't bleat" {
  set_time_limit(5m)
  (width, height) = each((1280, 800), (390, 844), (844, 390))
  tab = open_game()
  tab.resize(width, height)
  for pointer in Pointer.all {
    for (overlay, button) in [
      (game.Overlay.record, "Keep bleating"),
      (game.Overlay.notes, "Understood"),
      (game.Overlay.dissolution, "Cancel"),
    ] {
      open(tab, overlay)
      wait(600ms)
      press_twice(tab, pointer, button)
      expect tab.count(css("dialog")) == 0 and breaths_left(tab) == "3 breaths"
      wait(600ms)
    }
  }
}

// A button's label, or none for a press outside the dialog.
table ways_out(overlay: game.Overlay) -> List<Text?> {
  :notes       => ["Understood", none]
  :record      => ["Keep bleating", none]
  :dissolution => ["Cancel", none, "Dissolve"]
  :recount     => ["Close", none]
}

// The farmyard's poll has just opened with the old dog backed, and every dialog can be opened.
fn open_farmyard() -> BrowserTab {
  tab = open_game()
  rise_through(tab, 1)
  hear(tab, "Win the Old Dog")
  tab
}

fn open_and_close(tab: BrowserTab, overlay: game.Overlay, pointer: Pointer, way_out: Text?) {
  if overlay == :recount { tab.press("r") } else { open(tab, overlay) }
  wait(600ms)
  press_at(tab, pointer, way_out.map(button => middle_of(tab, button)) else xy(4.0, 4.0))
  expect tab.count(css("dialog")) == 0
}

test "for 0.5 s after a pointer closes any dialog, no press bleats or backs a dog, even if held" {
  set_time_limit(10m)
  pointer = each(Pointer.mouse, Pointer.finger)
  tab = open_farmyard()
  points = ["Bleat", css("#field"), "Back the Puppy"].map(target => middle_of(tab, target))

  // Dissolve comes after the recount, since it clears that.
  for overlay in reverse game.Overlay.all {
    for way_out in ways_out(overlay) {
      open_and_close(tab, overlay, pointer, way_out)
      for pause in [0s, 490ms] {
        wait(pause)
        for point in points { press_at(tab, pointer, point) }
        expect breaths_left(tab) == "3 breaths" and not tab.is_checked("Back the Puppy")
      }

      wait(600ms)
    }
  }

  for point in points {
    for held in [200ms, 3s] {
      open_and_close(tab, :notes, pointer, "Understood")
      wait(490ms)
      press_at(tab, pointer, point, held: held)
      expect breaths_left(tab) == "3 breaths" and not tab.is_checked("Back the Puppy")
    }
  }

  open_and_close(tab, :notes, pointer, "Understood")
  wait(510ms)
  for point in reverse points { press_at(tab, pointer, point) }
  expect breaths_left(tab) == "2 breaths" and tab.is_checked("Back the Puppy")
}

test "keys work at once after a click closes a dialog, and so do clicks after a key closes one" {
  set_time_limit(5m)
  tab = open_game()
  for key in ["space", "enter"] {
    open_and_close(tab, :notes, :mouse, "Understood")
    tab.press("2")
    expect tab.is_checked("Back the Old Dog")
    tab.press_in("Back the Old Dog", "right")
    expect tab.is_checked("Back the Puppy")
    tab.press_in("Bleat", key)
    expect breaths_left(tab) == "2 breaths"
    tab.reload()
  }

  for key in ["space", "enter", "escape"] {
    tab.press("?")
    tab.press(key)
    for target in ["Back the Puppy", css("#field")] { tab.click(target) }
    expect tab.is_checked("Back the Puppy") and breaths_left(tab) == "2 breaths"
    tab.reload()
  }
}

test "a click on the field 0.7 s after one on Understood bleats, and so does Space straight away" {
  set_time_limit(3m)
  tab = open_game()
  open_and_close(tab, :notes, :mouse, "Understood")
  if each(true, false) {
    wait(700ms)
    tab.click(css("#field"))
  } else {
    tab.press("space")
  }

  expect breaths_left(tab) == "2 breaths"
}

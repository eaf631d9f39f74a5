// When a press bleats, and when it mustn't. What only a key can do is in keys.tests.
import test_tabs { BrowserTab, css, wait }
import ./playing {
  after_bleats, breaths_left, hear, open_dialog, open_election, open_game, rise_through, tallies,
}
import ./rules/dog { Dog }
import ./vector { Vector, xy }

with test_tabs

type Pointer = mouse | finger

// A pointer on whatever is at a point of the window, or keys on the Bleat button.
type Press = at(Pointer, Vector) | keys(List<Text>)

fn hold(tab: BrowserTab, press: Press) {
  match press {
    :at(pointer, point) => {
      layer = css(if tab.count(css("dialog")) == 0 { "html" } else { "dialog" })
      box = tab.bounding_box(layer)
      (x, y) = (point.x - box.x, point.y - box.y)
      if pointer == :finger { return tab.finger_down(layer, x, y) }
      tab.point_at(layer, x, y)
      tab.pointer_down()
    }
    :keys(keys) => {
      tab.focus("Bleat")
      for key in keys { tab.key_down(key) }
    }
  }
}

fn let_go(tab: BrowserTab, press: Press) {
  match press {
    :at(:mouse, _) => tab.pointer_up()
    :at(:finger, _) => tab.finger_up()
    :keys(keys) => for key in reverse keys { tab.key_up(key) }
  }
}

fn press_at(tab: BrowserTab, pointer: Pointer, point: Vector, held: Duration = 0s) {
  hold(tab, :at(pointer, point))
  wait(held)
  let_go(tab, :at(pointer, point))
}

fn middle_of(tab: BrowserTab, target: Str) -> Vector {
  box = tab.bounding_box(target)
  xy(box.x + box.width / 2.0, box.y + box.height / 2.0)
}

test "the mouse bleats as it goes down, and not half a second later when it comes up" {
  set_time_limit(3m)
  tab = open_game()
  tab.hover("Bleat")
  wait(6800ms)

  // Just 24 votes needs the right 40 ms, so the clock mustn't be a slow frame behind.
  tab.set_frame_rate(60)
  wait(400ms)
  tab.pointer_down()
  tab.set_frame_rate(5)
  wait(500ms)
  expect breaths_left(tab) == "2 breaths"
  tab.pointer_up()
  hear(tab, "The baas have it! Your Collie has a mandate, with 24 votes.")
}

test "a finger bleats as it goes down, and sliding off doesn't take that back" {
  set_time_limit(3m)
  tab = open_game()
  wait(6400ms)
  tab.finger_down(css("#field"), 300.0, 100.0)
  tab.finger_move(css("#field"), 300.0, -25.0)
  wait(2s)
  tab.finger_up()
  hear(tab, "The baas have it! Your Collie has a mandate, with 26 votes.")
  expect breaths_left(tab) == "2 breaths"
}

test "a right click doesn't bleat, and Enter on the button does" {
  set_time_limit(3m)
  tab = open_game()
  wait(1s)
  for target in [css("#field"), css("#bleat")] { tab.right_click(target) }
  expect breaths_left(tab) == "3 breaths"
  wait(5400ms)
  tab.press_in("Bleat", "enter")
  hear(tab, "The baas have it! Your Collie has a mandate, with 26 votes.")
  expect breaths_left(tab) == "2 breaths"
}

test "a click with no press, as a screen reader sends, bleats even after a press that slid off" {
  set_time_limit(3m)
  target = css(each("#bleat", "#field"))
  tab = open_game()
  wait(1s)
  hold(tab, :at(:mouse, middle_of(tab, target)))
  tab.point_at(css("h1"), 5.0, 5.0)
  tab.pointer_up()
  wait(5s)
  expect breaths_left(tab) == "2 breaths"
  tab.fire_event(target, "click")
  expect breaths_left(tab) == "1 breath"
}

fn ways_to_bleat(tab: BrowserTab) -> List<Press> {
  (button, field) = (middle_of(tab, css("#bleat")), middle_of(tab, css("#field")))
  [
    :at(:mouse, button),
    :at(:mouse, field),
    :at(:finger, button),
    :at(:finger, field),
    :keys(["space"]),
    :keys(["enter"]),
  ]
}

test "every way to bleat spends one breath as it goes down, however long it's held" {
  set_time_limit(5m)
  tab = open_game()
  presses = ways_to_bleat(tab)
  press = presses[each(0..presses.size)]
  wait(1s)
  hold(tab, press)
  expect breaths_left(tab) == "2 breaths"

  // That bleat is finished by 6.4 s, when another would elect the collie.
  wait(5400ms)
  let_go(tab, press)
  wait(4s)
  expect tallies(tab) == ["0/14", "1/14", "0/14"] and breaths_left(tab) == "2 breaths"
}

test "letting go never bleats, even if the press came when you couldn't" {
  set_time_limit(5m)
  tab = open_game()
  presses = ways_to_bleat(tab) + [Press.keys(["shift", "space"])]
  press = presses[each(0..presses.size)]
  wait(1s)
  tab.press("space")
  hold(tab, press)
  hear(tab, "Nobody seconded you")
  let_go(tab, press)
  expect breaths_left(tab) == "2 breaths"
}

test "pressing again, or holding the key, spends only one breath" {
  set_time_limit(3m)
  tab = open_game()
  wait(1200ms)
  tab.key_down("space")
  tab.click(css("#field"))
  wait(5s)
  tab.key_repeat("space")
  tab.key_up("space")
  expect breaths_left(tab) == "2 breaths"
  tab.click(css("#field"))
  expect breaths_left(tab) == "1 breath"
}

fn press_twice(tab: BrowserTab, pointer: Pointer, button: Str) {
  point = middle_of(tab, button)
  press_at(tab, pointer, point)
  wait(120ms)
  press_at(tab, pointer, point)
}

test "a double click on Dissolve leaves the new career its three breaths" {
  set_time_limit(3m)
  tab = open_election(:farmyard, Dog.collie)
  open_dialog(tab, :dissolution)
  wait(1s)
  press_twice(tab, :mouse, "Dissolve")
  expect breaths_left(tab) == "3 breaths"
  wait(6s)
  expect tallies(tab) == ["0/14", "0/14", "0/14"]
}

test "a double click or tap on Keep bleating, Understood or Cancel doesn't bleat" {
  set_time_limit(5m)
  (width, height) = each((1280, 800), (390, 844), (844, 390))
  tab = open_game()
  tab.resize(width, height)
  for pointer in Pointer.all {
    for (overlay, button) in [
      (game.Overlay.record, "Keep bleating"),
      (game.Overlay.notes, "Understood"),
      (game.Overlay.dissolution, "Cancel"),
    ] {
      open_dialog(tab, overlay)
      wait(600ms)
      press_twice(tab, pointer, button)
      expect tab.count(css("dialog")) == 0 and breaths_left(tab) == "3 breaths"
      wait(600ms)
    }
  }
}

test "a double tap on Close doesn't bleat" {
  set_time_limit(3m)
  tab = after_bleats([1s])
  for (width, height) in [(1280, 800), (390, 844), (844, 390)] {
    tab.resize(width, height)
    tab.tap("Recount")
    close = tab.bounding_box("Close")
    tab.tap("Close")
    expect tab.count(css("dialog")) == 0 and breaths_left(tab) == "2 breaths"
    expect not tab.bounding_boxes(css("#field, #bleat")).any(box => box.overlaps(close))
  }
}

// A button's label, or none for a press outside the dialog.
table ways_out(overlay: game.Overlay) -> List<Text?> {
  :notes       => ["Understood", none]
  :record      => ["Keep bleating", none]
  :dissolution => ["Cancel", none, "Dissolve"]
  :recount     => ["Close", none]
}

// The farmyard's poll has just opened with the old dog backed, and every dialog can be opened.
fn open_farmyard() -> BrowserTab {
  tab = open_game()
  rise_through(tab, 1)
  hear(tab, "Win the Old Dog")
  tab
}

fn open_and_close(tab: BrowserTab, overlay: game.Overlay, pointer: Pointer, way_out: Text?) {
  if overlay == :recount { tab.press("r") } else { open_dialog(tab, overlay) }
  wait(600ms)
  press_at(tab, pointer, way_out.map(button => middle_of(tab, button)) else xy(4.0, 4.0))
  expect tab.count(css("dialog")) == 0
}

test "for 0.5 s after a pointer closes any dialog, no press bleats or backs a dog, even if held" {
  set_time_limit(10m)
  pointer = each(Pointer.mouse, Pointer.finger)
  tab = open_farmyard()
  points = ["Bleat", css("#field"), "Back the Puppy"].map(target => middle_of(tab, target))

  // Dissolve comes after the recount, since it clears that.
  for overlay in reverse game.Overlay.all {
    for way_out in ways_out(overlay) {
      open_and_close(tab, overlay, pointer, way_out)
      for pause in [0s, 490ms] {
        wait(pause)
        for point in points { press_at(tab, pointer, point) }
        expect breaths_left(tab) == "3 breaths" and not tab.is_checked("Back the Puppy")
      }

      wait(600ms)
    }
  }

  for point in points {
    for held in [200ms, 3s] {
      open_and_close(tab, :notes, pointer, "Understood")
      wait(490ms)
      press_at(tab, pointer, point, held: held)
      expect breaths_left(tab) == "3 breaths" and not tab.is_checked("Back the Puppy")
    }
  }

  open_and_close(tab, :notes, pointer, "Understood")
  wait(510ms)
  for point in reverse points { press_at(tab, pointer, point) }
  expect breaths_left(tab) == "2 breaths" and tab.is_checked("Back the Puppy")
}

test "keys work at once after a click closes a dialog, and so do clicks after a key closes one" {
  set_time_limit(5m)
  tab = open_game()
  for key in ["space", "enter"] {
    open_and_close(tab, :notes, :mouse, "Understood")
    tab.press("2")
    expect tab.is_checked("Back the Old Dog")
    tab.press_in("Back the Old Dog", "right")
    expect tab.is_checked("Back the Puppy")
    tab.press_in("Bleat", key)
    expect breaths_left(tab) == "2 breaths"
    tab.reload()
  }

  for key in ["space", "enter", "escape"] {
    tab.press("?")
    tab.press(key)
    for target in ["Back the Puppy", css("#field")] { tab.click(target) }
    expect tab.is_checked("Back the Puppy") and breaths_left(tab) == "2 breaths"
    tab.reload()
  }
}

test "a click on the field 0.7 s after one on Understood bleats, and so does Space straight away" {
  set_time_limit(3m)
  tab = open_game()
  open_and_close(tab, :notes, :mouse, "Understood")
  if each(true, false) {
    wait(700ms)
    tab.click(css("#field"))
  } else {
    tab.press("space")
  }

  expect breaths_left(tab) == "2 breaths"
}

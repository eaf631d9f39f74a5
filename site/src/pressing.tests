import test_tabs { BrowserTab, css, role, wait }
import ./playing { breaths_left, hear, open_game, tallies }

with test_tabs

test "the mouse bleats as it goes down, and not half a second later when it comes up" {
  set_time_limit(3m)
  tab = open_game()
  tab.hover("Bleat")
  wait(6800ms)

  // Just 24 votes needs the right 40 ms, so the clock mustn't be a slow frame behind.
  tab.set_frame_rate(60)
  wait(400ms)
  tab.pointer_down()
  tab.set_frame_rate(5)
  wait(500ms)
  expect breaths_left(tab) == "2 breaths"
  tab.pointer_up()
  hear(tab, "The baas have it! Your Collie has a mandate, with 24 votes.")
}

test "a finger bleats as it goes down, and sliding off doesn't take that back" {
  set_time_limit(3m)
  tab = open_game()
  wait(6400ms)
  tab.finger_down(css("#field"), 300.0, 100.0)
  tab.finger_move(css("#field"), 300.0, -25.0)
  wait(2s)
  tab.finger_up()
  hear(tab, "The baas have it! Your Collie has a mandate, with 26 votes.")
  expect breaths_left(tab) == "2 breaths"
}

test "a right click doesn't bleat, and Enter on the button does" {
  set_time_limit(3m)
  tab = open_game()
  wait(1s)
  for target in [css("#field"), css("#bleat")] { tab.right_click(target) }
  expect breaths_left(tab) == "3 breaths"
  wait(5400ms)
  tab.press_in("Bleat", "enter")
  hear(tab, "The baas have it! Your Collie has a mandate, with 26 votes.")
  expect breaths_left(tab) == "2 breaths"
}

test "a click with no press, as a screen reader sends, bleats even after a press that slid off" {
  set_time_limit(3m)
  target = css(each("#bleat", "#field"))
  tab = open_game()
  wait(1s)
  hold(tab, :mouse(target))
  tab.point_at(css("h1"), 5.0, 5.0)
  tab.pointer_up()
  wait(5s)
  expect breaths_left(tab) == "2 breaths"
  tab.fire_event(target, "click")
  expect breaths_left(tab) == "1 breath"
}

// The mouse or a finger on a target, or keys on the Bleat button.
type Press = mouse(Text) | finger(Text) | keys(List<Text>)

fn hold(tab: BrowserTab, press: Press) {
  match press {
    :mouse(target) => {
      tab.hover(target)
      tab.pointer_down()
    }
    :finger(target) => tab.finger_down(target, 50.0, 50.0)
    :keys(keys) => {
      tab.focus("Bleat")
      for key in keys { tab.key_down(key) }
    }
  }
}

fn let_go(tab: BrowserTab, press: Press) {
  match press {
    :mouse(_) => tab.pointer_up()
    :finger(_) => tab.finger_up()
    :keys(keys) => for key in reverse keys { tab.key_up(key) }
  }
}

fn ways_to_bleat() -> List<Press> {
  (button, field) = (css("#bleat"), css("#field"))
  [
    :mouse(button),
    :mouse(field),
    :finger(button),
    :finger(field),
    :keys(["space"]),
    :keys(["enter"]),
  ]
}

test "every way to bleat spends one breath as it goes down, however long it's held" {
  set_time_limit(5m)
  press = ways_to_bleat()[each(0..ways_to_bleat().size)]
  tab = open_game()
  wait(1s)
  hold(tab, press)
  expect breaths_left(tab) == "2 breaths"

  // That bleat is finished by 6.4 s, when another would elect the collie.
  wait(5400ms)
  let_go(tab, press)
  wait(4s)
  expect tallies(tab) == ["0/14", "1/14", "0/14"] and breaths_left(tab) == "2 breaths"
}

test "letting go never bleats, even if the press came when you couldn't" {
  set_time_limit(5m)
  presses = ways_to_bleat() + [Press.keys(["shift", "space"])]
  press = presses[each(0..presses.size)]
  tab = open_game()
  wait(1s)
  tab.press("space")
  hold(tab, press)
  hear(tab, "Nobody seconded you")
  let_go(tab, press)
  expect breaths_left(tab) == "2 breaths"
}

test "Space opens the record once you've tabbed to it, and bleats once that's closed" {
  set_time_limit(3m)
  tab = open_game()
  for key in ["tab", "tab", "space"] { tab.press(key) }
  expect tab.is_visible("The record so far") and breaths_left(tab) == "3 breaths"
  for key in ["escape", "space"] { tab.press(key) }
  expect tab.count(css("dialog")) == 0 and breaths_left(tab) == "2 breaths"
}

test "holding Space on Mute mutes at once, and for good" {
  set_time_limit(3m)
  tab = open_game()
  tab.press("tab")
  tab.key_down("space")
  for _ in 0..3 {
    expect tab.is_visible(role(:button, "Unmute"))
    tab.key_repeat("space")
  }

  tab.key_up("space")
  expect tab.is_visible(role(:button, "Unmute")) and breaths_left(tab) == "3 breaths"
}

fn tab_to(tab: BrowserTab, target: Str, key: Str = "tab") {
  for _ in 0..12 {
    tab.press(key)
    if tab.is_focused(target) { return }
  }

  panic("the keyboard can't reach {target}")
}

// Each button but Bleat either opens a dialog or mutes.
fn buttons_worked(tab: BrowserTab) -> Int {
  tab.count(css("dialog")) + tab.count(role(:button, "Unmute"))
}

test "a key works any button that you've tabbed to, once however long it's held, and never bleats" {
  set_time_limit(5m)
  key = each("space", "enter")
  tab = open_game()
  wait(1s)
  tab.press("space")
  hear(tab, "Nobody seconded you")
  for i in 1..=tab.count(css(".tools button")) {
    button = css(".tools button:nth-child({i})")
    for was_clicked in [false, true] {
      if was_clicked {
        tab.click(button)
        tab.press(if tab.count(css("dialog")) == 1 { "escape" } else { "m" })
      }

      tab.focus("Bleat")
      tab_to(tab, button, key: "shift+tab")
      tab.key_down(key)
      for _ in 0..3 { tab.key_repeat(key) }
      tab.key_up(key)
      expect buttons_worked(tab) == 1 and breaths_left(tab) == "2 breaths"
      tab.press(if tab.count(css("dialog")) == 1 { "escape" } else { "m" })
    }
  }
}

test "Space bleats after a click or a tap on a tool, even one that you'd tabbed to" {
  set_time_limit(5m)
  is_tap = each(false, true)
  tab = open_game()
  for name in ["The record", "How to play", "Mute"] {
    button = role(:button, name)
    tab_to(tab, button)
    if is_tap { tab.tap(button) } else { tab.click(button) }
    if name != "Mute" { tab.press("escape") }
    tab.press("space")
    expect breaths_left(tab) == "2 breaths" and buttons_worked(tab) == Int(name == "Mute")
    tab.reload()
  }
}

test "leaving the window and coming back doesn't count as tabbing to Mute" {
  set_time_limit(3m)
  tab = open_game()
  tab.click("Mute")
  for event in ["blur", "focus"] { tab.fire_event(role(:button, "Unmute"), event) }
  tab.press("space")
  expect breaths_left(tab) == "2 breaths" and buttons_worked(tab) == 1
}

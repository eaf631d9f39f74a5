// What each key does, wherever the focus is and however long it's held.
import test_tabs { BrowserTab, css, role, wait }
import ./looking { is_in_view }
import ./playing { after_bleats, breaths_left, clerk_says, field, hear, open_election, open_game }

with test_tabs

test "a key that's held does no more than its first press did" {
  set_time_limit(5m)
  key = each("space", "enter", "m", "2")
  tab = open_game()
  tab.focus("Bleat")
  wait(1200ms)
  tab.key_down(key)
  wait(6s)
  (said, left, is_muted) = (clerk_says(tab), breaths_left(tab), tab.is_visible("Unmute"))
  tab.key_repeat(key)
  tab.key_up(key)
  expect (clerk_says(tab), breaths_left(tab), tab.is_visible("Unmute")) == (said, left, is_muted)
}

test "holding M mutes, and doesn't unmute again" {
  tab = open_game()
  tab.key_down("m")
  tab.key_repeat("m")
  tab.key_up("m")
  expect tab.is_visible("Unmute")
}

test "muting is remembered, and Space still bleats afterward" {
  tab = open_game()
  tab.click("Mute")
  tab.press("space")
  expect breaths_left(tab) == "2 breaths" and tab.is_visible("Unmute")
  tab.reload()
  expect tab.is_visible("Unmute")
  tab.press("m")
  expect tab.is_visible("Mute")
}

test "the notes open from the keyboard, and closing them costs no breath" {
  tab = open_game()
  tab.press("?")
  expect tab.is_visible("General notes") and tab.has_text(css("dialog"), "demands a recount.")
  expect tab.has_text(css("dialog"), "is a further term, and raises the quota by 2, up to 60.")
  tab.press("space")
  expect tab.count(css("dialog")) == 0 and breaths_left(tab) == "3 breaths"
}

test "Enter or Space closes the record as it opens, and Start over has to be tabbed to" {
  set_time_limit(3m)
  key = each("enter", "space")
  tab = open_election(:farmyard, none)
  tab.resize(844, 390)
  tab.click("The record")
  tab.press(key)
  expect tab.count(css("dialog")) == 0
  expect field(tab).starts_with("The Farmyard") and breaths_left(tab) == "3 breaths"

  tab.click("The record")
  tab.press("shift+tab")
  expect tab.is_focused("Start over") and is_in_view(tab, "Start over")
}

test "no key that opens or closes the recount bleats, however long it's held" {
  set_time_limit(3m)
  tab = after_bleats([1s])
  for held in ["space", "enter"] {
    for button in ["Recount", "Close"] {
      tab.focus(button)
      tab.key_down(held)
      tab.key_repeat(held)
      tab.key_up(held)
      expect tab.count(css("dialog")) == Int(button == "Recount")
        and breaths_left(tab) == "2 breaths"
    }
  }

  tab.press("space")
  expect breaths_left(tab) == "1 breath"
}

test "Space opens the record once you've tabbed to it, and bleats once that's closed" {
  set_time_limit(3m)
  tab = open_game()
  for key in ["tab", "tab", "space"] { tab.press(key) }
  expect tab.is_visible("The record so far") and breaths_left(tab) == "3 breaths"
  for key in ["escape", "space"] { tab.press(key) }
  expect tab.count(css("dialog")) == 0 and breaths_left(tab) == "2 breaths"
}

test "holding Space on Mute mutes at once, and for good" {
  set_time_limit(3m)
  tab = open_game()
  tab.press("tab")
  tab.key_down("space")
  for _ in 0..3 {
    expect tab.is_visible(role(:button, "Unmute"))
    tab.key_repeat("space")
  }

  tab.key_up("space")
  expect tab.is_visible(role(:button, "Unmute")) and breaths_left(tab) == "3 breaths"
}

fn tab_to(tab: BrowserTab, target: Str, key: Str = "tab") {
  for _ in 0..12 {
    tab.press(key)
    if tab.is_focused(target) { return }
  }

  panic("the keyboard can't reach {target}")
}

// Each button but Bleat either opens a dialog or mutes.
fn buttons_worked(tab: BrowserTab) -> Int {
  tab.count(css("dialog")) + tab.count(role(:button, "Unmute"))
}

test "a key works any button that you've tabbed to, once however long it's held, and never bleats" {
  set_time_limit(5m)
  key = each("space", "enter")
  tab = open_game()
  wait(1s)
  tab.press("space")
  hear(tab, "Nobody seconded you")
  for i in 1..=tab.count(css(".tools button")) {
    button = css(".tools button:nth-child({i})")
    for was_clicked in [false, true] {
      if was_clicked {
        tab.click(button)
        tab.press(if tab.count(css("dialog")) == 1 { "escape" } else { "m" })
      }

      tab.focus("Bleat")
      tab_to(tab, button, key: "shift+tab")
      tab.key_down(key)
      for _ in 0..3 { tab.key_repeat(key) }
      tab.key_up(key)
      expect buttons_worked(tab) == 1 and breaths_left(tab) == "2 breaths"
      tab.press(if tab.count(css("dialog")) == 1 { "escape" } else { "m" })
    }
  }
}

test "Space bleats after a click or a tap on a tool, even one that you'd tabbed to" {
  set_time_limit(5m)
  is_tap = each(false, true)
  tab = open_game()
  for name in ["The record", "How to play", "Mute"] {
    button = role(:button, name)
    tab_to(tab, button)
    if is_tap { tab.tap(button) } else { tab.click(button) }
    if name != "Mute" { tab.press("escape") }
    tab.press("space")
    expect breaths_left(tab) == "2 breaths" and buttons_worked(tab) == Int(name == "Mute")
    tab.reload()
  }
}

test "leaving the window and coming back doesn't count as tabbing to Mute" {
  set_time_limit(3m)
  tab = open_game()
  tab.click("Mute")
  for event in ["blur", "focus"] { tab.fire_event(role(:button, "Unmute"), event) }
  tab.press("space")
  expect breaths_left(tab) == "2 breaths" and buttons_worked(tab) == 1
}

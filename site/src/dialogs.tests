import test_tabs { css, wait }
import ./looking { is_in_view }
import ./playing { open_career, open_dialog, open_game }
import ./rules/career { carrying }

with test_tabs

test "on a phone held sideways, the record and the notes open at their headings" {
  set_time_limit(3m)
  (button, heading, opening) = each(
    ("The record", "The record so far", "Paddock"),
    ("How to play", "General notes", "You are the solid white sheep."),
  )
  tab = open_game()
  tab.resize(844, 390)
  tab.click(button)
  expect is_in_view(tab, css("h2", text: heading))
  expect is_in_view(tab, css("dialog li", showing: opening))
}

test "every dialog opens at its top in any window, and scrolls to its last line and its buttons" {
  set_time_limit(5m)
  (width, height) = each((1280, 800), (844, 390), (568, 260), (320, 480))
  tab = open_game()
  tab.resize(width, height)
  for overlay in game.Overlay.all {
    open_dialog(tab, overlay)
    expect is_in_view(tab, css("dialog h2"))

    // The recount scrolls only its findings, so that its drawing stays in view.
    tab.scroll_by(css(if overlay == :recount { ".findings" } else { "dialog" }), 0.0, 2000.0)
    wait(400ms)
    last_line = css("dialog p:last-of-type")
    expect is_in_view(tab, last_line)
    for button in tab.texts(css("dialog button")) {
      expect is_in_view(tab, button)
        and not tab.bounding_box(button).overlaps(tab.bounding_box(last_line))
    }

    tab.press("escape")
  }
}

test "the record's honor goes by the breaths that the dome took" {
  set_time_limit(3m)
  (breaths, title) = each(
    (7, "Keeper of the Woolsack"),
    (10, "Keeper of the Woolsack"),
    (11, "Leader of the Baackbench"),
    (19, "Minister for Persistence"),
  )
  var career = carrying(6)
  career.mandates[5].breaths = breaths - 5
  tab = open_career(career)
  tab.click("The record")
  expect tab.texts(css(".total"))
    == ["You raised a parliament on {breaths} breaths, and are appointed {title}."]
}

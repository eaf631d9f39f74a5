import test_tabs { BrowserTab, css }
import ./playing { open_game }

with test_tabs

fn is_in_view(tab: BrowserTab, target: Str) -> Bool {
  (frame, box) = (tab.bounding_box(css("dialog")), tab.bounding_box(target))
  0.0 <= frame.y <= box.y and box.y + box.height <= frame.y + frame.height
}

test "on a phone held sideways, the record and the notes open at their headings" {
  set_time_limit(3m)
  (button, heading, opening) = each(
    ("The record", "The record so far", "Paddock"),
    ("How to play", "General notes", "You are the solid white sheep."),
  )
  tab = open_game()
  tab.resize(844, 390)
  tab.click(button)
  expect is_in_view(tab, css("h2", text: heading))
  expect is_in_view(tab, css("dialog li", showing: opening))
}

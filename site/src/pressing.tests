import test_tabs { css, wait }
import ./playing { breaths_left, hear, open_game, tallies }

with test_tabs

test "the mouse bleats as it goes down, and not half a second later when it comes up" {
  set_time_limit(3m)
  tab = open_game()
  tab.hover("Bleat")
  wait(6800ms)

  // Just 24 votes needs the right 40 ms, so the clock mustn't be a slow frame behind.
  tab.set_frame_rate(60)
  wait(400ms)
  tab.pointer_down()
  tab.set_frame_rate(5)
  wait(500ms)
  expect breaths_left(tab) == "2 breaths"
  tab.pointer_up()
  hear(tab, "The baas have it! Your Collie has a mandate, with 24 votes.")
}

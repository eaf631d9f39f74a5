import test_tabs { becomes_true, css, wait }
import ./playing { bleat_at, breaths_left, clerk_says, field, hear, open_game, tallies }

with test_tabs

// In the first election you're 921 units from the rock, which is 3,684 ms. The collie stands there
// from 0 to 2.6 s, the old dog from 3 to 5.6 s and the puppy from 6 to 8.6 s, and so on every 9 s.
// Your neighbors look up at about 2.6 s for 1.8 s, and so on every 3.6 s.

test "the page opens on the paddock, and says what to do" {
  set_time_limit(3m)
  tab = open_game()
  expect tab.name_of(css("#field"))
    == "The Paddock: 26 sheep in no particular order. The rock is 3.7s away."
  expect clerk_says(tab).starts_with("Win the Collie 14 votes.")
  expect tallies(tab) == ["0/14", "0/14", "0/14"]
  expect breaths_left(tab) == "3 breaths"
}

test "a bleat among grazers is one vote, for the dog that's there when it arrives" {
  set_time_limit(3m)
  tab = open_game()
  wait(1200ms)
  tab.click("Bleat")
  wait(3400ms)
  expect tallies(tab) == ["0/14", "0/14", "0/14"]
  wait(1s)
  expect tallies(tab) == ["0/14", "1/14", "0/14"]
  expect tab.attribute(css("progress[aria-label$='Old Dog']"), "value") == "1"
  expect clerk_says(tab)
    == "Nobody seconded you: your neighbors were grazing. The Collie needs 14 more."
      + " No real chance came within 2s."
  expect breaths_left(tab) == "2 breaths" and tab.count(css("#breaths .spent")) == 1
}

test "the clerk says how early or late a miss was, even one that closes the poll" {
  set_time_limit(3m)
  (times, speech) = each<(List<Duration>, Text)>(
    (
      [7500ms],
      "The cry died in the grass after 5 sheep. The Collie needs 12 more. You were 0.2s late.",
    ),
    (
      [7400ms, 13_600ms],
      "You've elected the Puppy, with 18 votes. The flock only rises for the dog you back."
        + " You were 0.2s early.",
    ),
    ([6400ms], "The baas have it! Your Collie has a mandate, with 26 votes."),
  )
  tab = open_game()
  bleat_at(tab, times)
  expect clerk_says(tab) == "The question is put…"
  wait(6s)
  expect clerk_says(tab) == speech
}

test "a bleat can be late for a moment before the poll opened" {
  set_time_limit(3m)
  tab = open_game()
  bleat_at(tab, [300ms])
  wait(6s)
  expect clerk_says(tab).ends_with("You were 1.7s late.")
}

test "you can change dogs until your first bleat" {
  set_time_limit(3m)
  tab = open_game()
  tab.press("2")
  expect tab.is_checked("Back the Old Dog")
  tab.click("Back the Puppy")
  expect clerk_says(tab).starts_with("Win the Puppy 14 votes.")
  tab.press("space")
  expect breaths_left(tab) == "2 breaths"
  tab.press("1")
  expect tab.is_checked("Back the Puppy") and tab.is_disabled("Back the Collie")
}

test "a hidden tab pauses the bleat in the air" {
  set_time_limit(3m)
  tab = open_game()
  wait(1200ms)
  tab.press("space")
  tab.hide()
  wait(1m)
  tab.show()
  wait(1s)
  expect clerk_says(tab) == "The question is put…"
  wait(4s)
  expect tallies(tab) == ["0/14", "1/14", "0/14"]
}

test "one good bleat elects your dog, who herds the next venue into its formation" {
  set_time_limit(3m)
  tab = open_game()
  wait(6400ms)
  tab.press("space")
  hear(tab, "The baas have it! Your Collie has a mandate, with 26 votes.")
  expect tallies(tab) == ["26/14", "0/14", "0/14"]
  tab.press("space")
  hear(tab, "The Collie takes office, and herds the Farmyard into concentric rings.")
  tab.press("space")
  hear(tab, "Win the Old Dog 20 votes.")
  expect field(tab) == "The Farmyard: 36 sheep in concentric rings. The rock is 2.8s away."
  expect tallies(tab) == ["0/20", "0/20", "0/20"] and breaths_left(tab) == "3 breaths"
  expect tab.texts(css(".ladder .carried")) == ["Paddock"]
  expect tab.texts(css(".ladder [aria-current=true]")) == ["Farmyard"]
}

test "the wrong dog still takes office, and you try again in its formation" {
  set_time_limit(3m)
  tab = open_game()
  wait(2900ms)
  tab.press("space")
  hear(tab, "You've elected the Puppy, with 26 votes.")
  hear(tab, "Win the Collie 14 votes.")
  expect field(tab).starts_with("The Paddock: 26 sheep in a spiral catastrophe.")
  expect clerk_says(tab).ends_with("when the sound arrives.")
  expect tab.count(css(".ladder .carried")) == 0
}

test "votes add up over your breaths, and the last one leaves a caretaker" {
  set_time_limit(3m)
  tab = open_game()

  // Nobody is listening at 1.2, 8.8 or 15.8 s. Your vote finds the old dog twice, then the collie.
  for pause in [1200ms, 7600ms, 7s] {
    wait(pause)
    tab.press("space")
  }

  hear(tab, "The Old Dog scrapes in with 2 votes.")
  expect tallies(tab) == ["1/14", "2/14", "0/14"] and breaths_left(tab) == "0 breaths"
  hear(tab, "Win the Collie 14 votes.")
  expect field(tab).starts_with("The Paddock: 26 sheep in huddles, with gaps.")
}

test "a tie is held again, with fresh breaths" {
  set_time_limit(3m)
  tab = open_game()
  for pause in [1200ms, 10800ms, 21800ms] {
    wait(pause)
    tab.press("space")
  }

  hear(tab, "Nobody came first")
  expect tallies(tab) == ["1/14", "1/14", "1/14"]
  hear(tab, "Win the Collie 14 votes.")
  expect field(tab).contains("no particular order") and breaths_left(tab) == "3 breaths"
}

test "bleating when the button says Now wins, for whichever dog you back" {
  set_time_limit(3m)
  tab = open_game()
  name = each("Collie", "Old Dog", "Puppy")
  tab.click("Back the {name}")
  expect becomes_true(18s, () => tab.texts(css("#bleat strong")) == ["Now!"])
  wait(200ms)
  tab.click("Bleat")
  expect tab.texts(css("#bleat strong")) == ["Bleat"]
  hear(tab, "The baas have it! Your {name}")
}

test "pressing things at random breaks nothing" {
  set_time_limit(5m)
  tab = open_game()
  tab.run_random_steps(40)
  expect tab.count(css("#field")) == 1
}

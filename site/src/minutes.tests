import test_tabs { becomes_true, css, wait }
import ./playing {
  breaths_left, clerk_says, field, hear, open_game, rise_through, tallies, time_on_band,
}
import ./rules/career { Mandate }
import ./rules/dog { Dog }
import ./rules/election { Election }

with test_tabs

// Five venues have taken 1, 2, 3, 4 and 5 breaths, and a lost election in parliament 2 more.
fn nearly_done(best: Int) -> Text {
  mandates = Dog.all.map(dog => Mandate { dog, breaths: Int(dog) + 1 })
  career = Career { mandates, incumbent: Dog.poodle, breaths: 2, setbacks: 1 }
  json.encode(Minutes { career, best })
}

test "a win is kept, even if you reload before the herding" {
  set_time_limit(3m)
  tab = open_game()
  wait(6400ms)
  tab.press("space")
  hear(tab, "The baas have it!")
  tab.reload()
  expect field(tab).starts_with("The Farmyard: 36 sheep in concentric rings.")
}

test "carrying parliament shows the record, and starting over keeps only your best" {
  set_time_limit(5m)
  (earlier_best, new_best) = each((30, 18), (9, 9))
  tab = open_game(saved: nearly_done(earlier_best))
  wait(time_on_band(Election(:parliament, Dog.poodle), :collie))
  tab.press("space")
  expect becomes_true(25s, () => tab.is_visible("The dome is up"))
  expect tab.texts(css(".record li")) == [
    "Paddock Collie, 1 breath",
    "Farmyard Old Dog, 2 breaths",
    "Parish Hall Puppy, 3 breaths",
    "County Court Dachshund, 4 breaths",
    "Senate Poodle, 5 breaths",
    "Parliament Collie, 3 breaths",
  ]
  expect tab.texts(css(".total"))
    == ["You raised a parliament on 18 breaths, and are appointed Leader of the Baackbench."]

  tab.click("Start over")
  tab.click("Dissolve")
  expect field(tab).starts_with("The Paddock: 26 sheep in no particular order.")
  tab.reload()
  tab.click("The record")
  expect tab.texts(css(".total")) == ["Finished elections have taken 0 breaths."]
  expect tab.texts(css(".best")) == ["Your best is {new_best}. It can be done in 6."]
}

test "the game waits behind a dialog, and starting over drops a bleat that's in the air" {
  set_time_limit(3m)
  tab = open_game(saved: nearly_done(30))
  tab.press("space")
  tab.click("The record")
  wait(9s)
  tab.click("Start over")
  tab.click("Cancel")
  expect clerk_says(tab) == "The question is put…" and field(tab).starts_with("The Parliament")

  for button in ["The record", "Start over", "Dissolve"] { tab.click(button) }
  wait(6s)
  expect tallies(tab) == ["0/14", "0/14", "0/14"] and breaths_left(tab) == "3 breaths"

  // Space is for bleating again, and not for the button that opened the dialog.
  tab.press("space")
  expect breaths_left(tab) == "2 breaths" and tab.count(css("dialog")) == 0
}

test "starting over under the last mandate's stamp leaves nothing of it but the best score" {
  set_time_limit(5m)
  tab = open_game(saved: nearly_done(30))
  wait(time_on_band(Election(:parliament, Dog.poodle), :collie))
  tab.press("space")
  hear(tab, "The baas have it!")
  for button in ["The record", "Start over", "Dissolve"] { tab.click(button) }
  expect clerk_says(tab).starts_with("Win the Collie 14 votes.")
  tab.click("The record")
  expect tab.texts(css(".total")) == ["Finished elections have taken 0 breaths."]
  expect tab.texts(css(".best")) == ["Your best is 18. It can be done in 6."]
}

test "minutes that can't be read give a new game" {
  tab = open_game(saved: `{"career":{"incumbent":"wolf"}}`)
  expect field(tab).starts_with("The Paddock")
}

test "it can be done in 6, as the record says" {
  set_time_limit(10m)
  tab = open_game()
  tab.resize(700, 480)
  rise_through(tab, 6)
  wait(6s)
  expect tab.texts(css(".total"))
    == ["You raised a parliament on 6 breaths, and are appointed Bellwether of the Realm."]

  // Parliament goes on sitting, and the record stands.
  tab.click("Keep bleating")
  for _ in 0..3 {
    tab.press("space")
    wait(10s)
  }

  tab.click("The record")
  expect tab.has_text(css(".total"), "on 6 breaths")
}

test "a second tab follows the first, even in the middle of its own bleat" {
  set_time_limit(3m)
  (first, second) = (open_game(), open_game())
  wait(6400ms)
  first.press("space")
  wait(3400ms)
  second.press("space")
  hear(first, "The baas have it!")
  wait(6s)
  for tab in [first, second] {
    expect field(tab).starts_with("The Farmyard: 36 sheep in concentric rings.")
    expect breaths_left(tab) == "3 breaths"
  }
}

test "two tabs that close a poll together agree on one result, and count it once" {
  set_time_limit(3m)
  (first, second) = (open_game(), open_game())

  // Both elect the collie, which is a setback for a tab that backs the puppy.
  second.click(each("Back the Collie", "Back the Puppy"))
  wait(6400ms)
  for tab in [first, second] { tab.press("space") }
  wait(15s)
  expect field(first) == field(second) and field(first).contains("concentric rings")
  for tab in [first, second] {
    expect breaths_left(tab) == "3 breaths"
    tab.click("The record")
    expect tab.texts(css(".total")) == ["Finished elections have taken 1 breath."]
  }
}

test "a result is counted once, through a dialog and a reload under its stamp" {
  set_time_limit(3m)
  tab = open_game()
  wait(2900ms)
  tab.press("space")
  hear(tab, "You've elected the Puppy")
  tab.press("3")
  for button in ["The record", "Keep bleating"] { tab.click(button) }
  if each(false, true) { tab.reload() } else { wait(9s) }
  expect field(tab).starts_with("The Paddock: 26 sheep in a spiral catastrophe.")
  expect tab.is_checked("Back the Collie")
  tab.click("The record")
  expect tab.texts(css(".total")) == ["Finished elections have taken 1 breath."]
}

test "the flock still rises when nothing can be saved" {
  set_time_limit(3m)
  tab = open_game()
  tab.set_storage_full(true)
  wait(6400ms)
  tab.press("space")
  hear(tab, "Win the Old Dog 20 votes.")
  expect field(tab).starts_with("The Farmyard")
}

test "a tab that slept in the paddock doesn't erase five mandates" {
  set_time_limit(3m)
  tab = open_game()

  // A tab that's frozen, or in the back/forward cache, doesn't hear what the others save.
  tab.store(:local, "minutes", nearly_done(30), is_heard: false)
  wait(2900ms)
  tab.press("space")
  wait(7s)
  expect tab.stored(:local, "minutes") == nearly_done(30)
  expect field(tab).starts_with("The Parliament")
}

// The paddock's first election has been tied once, so its timings are the same.
const tied = Career { breaths: 3, setbacks: 1 }

test "a result is saved just when the saved career is the one that its poll opened on" {
  set_time_limit(5m)
  tab = open_game(saved: json.encode(Minutes { career: tied }))
  (start, winner) = each((2900ms, Dog.puppy), (6400ms, Dog.collie))
  wait(start)
  tab.press("space")

  // Meanwhile another tab wins, loses, starts over, or changes only the best score.
  theirs = each(
    tied.after(:mandate(:old_dog), :old_dog, 2),
    tied.after(:hung, :collie, 3),
    Career {},
    tied,
  )
  tab.store(:local, "minutes", json.encode(Minutes { career: theirs, best: 9 }), is_heard: false)
  wait(7s)

  career = if theirs == tied { tied.after(:mandate(winner), :collie, 1) } else { theirs }
  expect tab.stored(:local, "minutes") == json.encode(Minutes { career, best: 9 })
  tab.click("The record")
  expect tab.texts(css(".total"))
    == ["Finished elections have taken {career.total_breaths()} breaths."]
}

test "a result that couldn't be saved is saved with the next" {
  set_time_limit(3m)
  tab = open_game(saved: json.encode(Minutes { career: tied }))
  tab.set_storage_full(true)
  wait(2900ms)
  tab.press("space")
  hear(tab, "The Puppy takes office")
  tab.set_storage_full(false)
  tab.hide()
  tab.show()
  expect becomes_true(25s, () => tab.texts(css("#bleat strong")) == ["Now!"])
  tab.press("space")
  hear(tab, "The baas have it!")
  career = Career { mandates: [Mandate { dog: :collie, breaths: 5 }], incumbent: Dog.collie }
  expect tab.stored(:local, "minutes") == json.encode(Minutes { career })
}

test "a tab catches up as it wakes, before you can play an election that won't count" {
  tab = open_game()
  tab.hide()
  tab.store(:local, "minutes", nearly_done(30), is_heard: false)
  tab.show()
  expect field(tab).starts_with("The Parliament")
}

// Further terms, as they're played on the page.
import test_tabs { BrowserTab, becomes_true, css, wait }
import ./playing {
  bleat_at, breaths_left, clerk_says, hear, open_career, open_game, rise_through, tallies,
}
import ./rules/career { Career, carrying }
import ./rules/dog { Dog }

with test_tabs

// This is how a game from before further terms saved five venues, at a breath each.
const five_venues = `{"dog":"collie","breaths":1},{"dog":"old_dog","breaths":1},`
  + `{"dog":"puppy","breaths":1},{"dog":"dachshund","breaths":1},{"dog":"poodle","breaths":1}`

// A career that took 6 breaths, with the dachshund in office. `more` is any other saved fields.
fn open_under_the_dome(more: Str = "") -> BrowserTab {
  tab = open_game(
    saved: `{"career":{"mandates":[`
      + five_venues
      + `,{"dog":"collie","breaths":1}],`
      + `"incumbent":"dachshund","breaths":0,"setbacks":0`
      + more
      + `},"best":6}`
  )
  tab.resize(700, 480)
  tab
}

fn reload_and_back(tab: BrowserTab, dog: Str) {
  tab.reload()
  tab.click("Back the {dog}")
}

fn every_card_reads(tab: BrowserTab, tally: Str) -> Bool {
  tallies(tab).size == 5 and tallies(tab).all(card => card == tally)
}

// The paragraphs under the record's list of venues.
fn record(tab: BrowserTab) -> List<Text> {
  tab.click("The record")
  lines = tab.texts(css("dialog p"))
  tab.click("Keep bleating")
  lines
}

fn perfect_record(terms: Int) -> List<Text> {
  [
    "You raised a parliament on 6 breaths, and are appointed Bellwether of the Realm.",
    "Further terms: {terms}.",
    "Your best is 6. It can be done in 6.",
  ]
}

test "an old career wins two further terms, misses a third by a vote, and keeps them under a rival" {
  set_time_limit(10m)
  tab = open_under_the_dome()
  expect every_card_reads(tab, "0/48") and record(tab) == perfect_record(0)
  reload_and_back(tab, "Dachshund")
  bleat_at(tab, [2500ms])
  hear(tab, "The baas have it!")
  expect tallies(tab)[3] == "51/48"
  hear(tab, "The Dachshund takes office")
  expect every_card_reads(tab, "0/50") and record(tab) == perfect_record(1)

  reload_and_back(tab, "Dachshund")
  expect clerk_says(tab).starts_with("Win the Dachshund 50 votes.")
  bleat_at(tab, [2500ms])
  hear(tab, "The baas have it!")
  hear(tab, "Win the ")
  expect every_card_reads(tab, "0/52") and tab.count(css("dialog")) == 0
  tab.press("r")
  expect tab.texts(css(".returns b"))[3] == "51/50"
  expect tab.texts(css(".finding")) == ["Your Dachshund had a mandate."]

  reload_and_back(tab, "Dachshund")
  bleat_at(tab, [2500ms])
  hear(tab, "74 sheep cried")
  expect clerk_says(tab)
    == "74 sheep cried, but only 51 found your dog on the rock. The Dachshund needs 1 more."
      + " You were 0.1s early."
  expect breaths_left(tab) == "2 breaths" and not tab.is_disabled("Bleat")

  reload_and_back(tab, "Dachshund")
  bleat_at(tab, [22_500ms])
  hear(tab, "You've elected the Old Dog, with 71 votes.")
  hear(tab, "The Old Dog takes office, and herds the Parliament into huddles")
  expect every_card_reads(tab, "0/52") and record(tab) == perfect_record(2)
}

test "the quota stops at 60 while the terms go on, and starting over clears them" {
  set_time_limit(10m)
  tab = open_under_the_dome(more: `,"further_terms":5`)
  reload_and_back(tab, "Dachshund")
  bleat_at(tab, [2600ms])
  hear(tab, "The baas have it!")
  expect tallies(tab)[3] == "59/58"

  reload_and_back(tab, "Dachshund")
  expect every_card_reads(tab, "0/60")
  bleat_at(tab, [2600ms])
  wait(10s)
  expect clerk_says(tab).ends_with("You were 1.6s early.")

  reload_and_back(tab, "Dachshund")
  bleat_at(tab, [14_700ms])
  hear(tab, "The baas have it!")
  expect tallies(tab)[3] == "60/60"
  hear(tab, "The Dachshund takes office")
  expect every_card_reads(tab, "0/60") and record(tab) == perfect_record(7)

  for button in ["The record", "Start over", "Dissolve"] { tab.click(button) }
  expect tallies(tab) == ["0/14", "0/14", "0/14"]
  rise_through(tab, 5)
  expect every_card_reads(tab, "0/48")
  expect tab.stored(:local, "minutes") is some(saved) and saved.contains(`"further_terms":0`)
}

test "the mandate that raises the dome isn't a further term" {
  set_time_limit(5m)
  tab = open_game(saved: `{"career":{"mandates":[` + five_venues + `],"incumbent":"old_dog"}}`)
  expect record(tab) == ["Finished elections have taken 5 breaths.", "It can be done in 6."]
  reload_and_back(tab, "Old Dog")
  bleat_at(tab, [22_500ms])
  hear(tab, "The baas have it! Your Old Dog has a mandate, with 71 votes.")
  wait(9s)
  expect tab.is_visible("The dome is up") and tab.texts(css("dialog p")) == perfect_record(0)
  tab.click("Keep bleating")
  expect every_card_reads(tab, "0/48")
}

test "in the poodle's flower at 60, bleating when the button says Now still elects the collie" {
  set_time_limit(5m)
  career = carrying(6, dog: Dog.puppy)
  tab = open_career(Career { ..career, incumbent: Dog.poodle, setbacks: 2, further_terms: 6 })
  expect every_card_reads(tab, "0/60")
  expect becomes_true(24s, () => tab.texts(css("#bleat strong")) == ["Now!"])
  tab.click("Bleat")
  hear(tab, "The baas have it! Your Collie")
}

test "two tabs that win a further term together count it once" {
  set_time_limit(5m)
  (first, second) = (open_under_the_dome(), open_under_the_dome())
  for tab in [first, second] {
    tab.click("Back the Dachshund")
    tab.set_frame_rate(10)
  }

  wait(2600ms)
  for tab in [first, second] { tab.press("space") }
  wait(12s)
  for tab in [first, second] {
    expect every_card_reads(tab, "0/50") and record(tab) == perfect_record(1)
  }
}

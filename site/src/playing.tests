// Helpers for the page tests.
import json
import test_tabs { BrowserTab, becomes_true, css, open_blank_tab, role, wait }
import ./game { Overlay }
import ./rules/career { Career, carrying }
import ./rules/clock { cycle }
import ./rules/dog { Dog }
import ./rules/election { Election, band_start }
import ./rules/venue { Venue }

pub fn open_game(saved: Str? = none, has_touch: Bool = false) -> BrowserTab {
  tab = open_blank_tab()
  if has_touch { tab.add_touch_screen() }
  tab.store(:local, "minutes", saved)
  tab.visit("/")
  tab.set_frame_rate(5)
  tab
}

pub fn open_career(career: Career, has_touch: Bool = false) -> BrowserTab {
  open_game(saved: `{"career":` + json.encode(career) + "}", has_touch: has_touch)
}

pub fn open_election(
  venue: Venue,
  incumbent: Dog?,
  setbacks: Size = 0,
  has_touch: Bool = false,
) -> BrowserTab {
  open_career(Career { ..carrying(Int(venue)), incumbent, setbacks }, has_touch: has_touch)
}

// This is 0.2 s into a dog's usual band, and half a frame more since the game's clock lags by that.
pub fn time_on_band(election: Election, dog: Dog) -> Duration {
  Duration.from_ms(band_start(election, dog) + 200 + 100)
}

// From a new game, carries this many venues at a breath each, up to the start of the last herding.
pub fn rise_through(tab: BrowserTab, venues: Size) {
  var incumbent: Dog? = none
  for i, venue in Venue.all[..venues] {
    (election, dog) = (Election(venue, incumbent), Dog.all[i % 5])
    time = time_on_band(election, dog)

    // A band that passes during the herding comes round again.
    wait(
      if i > 0 and time < 5400ms { time + Duration.from_ms(cycle(election.parade)) } else { time }
    )
    tab.press("space")
    expect becomes_true(20s, () => clerk_says(tab).starts_with("The {dog.title} takes office"))
    incumbent = dog
  }
}

// Bleats at each of these times from now. With ten frames a second, the clock is right to the
// tenth.
pub fn bleat_at(tab: BrowserTab, times: [Duration]) {
  tab.set_frame_rate(10)
  var now = 0s
  for time in times {
    wait(time - now)
    tab.press("space")
    now = time
  }
}

// A new game, once the last of these bleats is finished.
pub fn after_bleats(times: [Duration]) -> BrowserTab {
  tab = open_game()
  bleat_at(tab, times)
  wait(5500ms)
  tab
}

pub fn open_dialog(tab: BrowserTab, overlay: Overlay) {
  match overlay {
    :notes => tab.click(role(:button, "How to play"))
    :record => tab.click(role(:button, "The record"))
    :dissolution => for button in ["The record", "Start over"] { tab.click(role(:button, button)) }
    :recount => {
      tab.press("space")
      wait(6s)
      tab.press("r")
    }
  }
}

pub fn clerk_says(tab: BrowserTab) -> Text { tab.texts(css(".clerk")).join("") }
pub fn tallies(tab: BrowserTab) -> List<Text> { tab.texts(css(".tally")) }
pub fn breaths_left(tab: BrowserTab) -> Text { tab.texts(css("#breaths")).join("") }
pub fn field(tab: BrowserTab) -> Text { tab.name_of(css("#field")) }

// Waits for the clerk to say something that begins like this.
pub fn hear(tab: BrowserTab, opening: Str) {
  for _ in 0..60 {
    if clerk_says(tab).starts_with(opening) { return }
    wait(500ms)
  }

  panic("the clerk says \"{clerk_says(tab)}\", and not \"{opening}\"")
}

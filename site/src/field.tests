import math { tau }
import test_tabs { BrowserTab, css, wait }
import ./clerk { each_stamp }
import ./drawing/flock { sheep_scale }
import ./drawing/hustings { step_of }
import ./drawing/pen { width_of }
import ./looking { field_of }
import ./playing { bleat_at, hear, open_career, open_election, open_game }
import ./rules/career { Career, carrying }
import ./rules/dog { Dog }
import ./rules/election { Election }
import ./rules/venue { Venue }
import ./vector { Vector, polar }

with test_tabs

test "the page fits a phone, either way up, and a tap on the field bleats" {
  (width, height) = each((360, 700), (844, 390))
  tab = open_game()
  tab.resize(width, height, pixel_ratio: 2.0)
  wait(1s)
  expect not tab.overflows_horizontally(css("html"))
  button = tab.bounding_box("Bleat")
  expect button.y + button.height <= F64(height) + 0.5

  // The collie is on the rock, which is above the flock on an upright phone.
  expect field_of(tab).whiteness(if width < height { xy(0.0, -580.0) } else { xy(700.0, -35.0) })
    == 255
  tab.tap(css("#field"))
  expect playing.breaths_left(tab) == "2 breaths"
}

// In the paddock, this neighbor of yours faces left, and has its head up from 2.618 s for 1.8 s.
const neighbor = xy(-151.0, 62.0)
const raised_head = xy(-173.0, 48.0)
const far_sheep = xy(248.0, 31.0)

fn is_marked(tab: BrowserTab, sheep: Vector) -> Bool {
  field_of(tab).whiteness(sheep + xy(0.0, 9.0)) > 70
}

test "a head is drawn raised only while the sheep is listening" {
  tab = open_game()
  for (pause, is_up) in [(2300ms, false), (700ms, true), (1200ms, true), (600ms, false)] {
    wait(pause)
    expect (field_of(tab).whiteness(raised_head) == 255) == is_up
  }
}

test "only the sheep that have cried are marked" {
  (start, is_heard) = each((1200ms, false), (6400ms, true))
  tab = open_game()
  wait(start)
  tab.press("space")
  wait(1200ms)
  expect is_marked(tab, neighbor) == is_heard and not is_marked(tab, far_sheep)
  wait(2200ms)
  expect is_marked(tab, far_sheep) == is_heard
}

test "each dog is drawn on the rock in its turn" {
  tab = open_game()

  // These are in the collie's head, the old dog's low muzzle, and every dog's chest.
  points = [xy(670.0, -60.0), xy(653.0, -40.0), xy(692.0, -26.0)]
  for covered in [[true, false, true], [false, true, true], [false, false, true]] {
    wait(1400ms)
    expect points.map(point => field_of(tab).whiteness(point) > 240) == covered
    wait(1600ms)
  }
}

test "the plaque covers the rock's shading only once a vote has landed" {
  tab = open_game()
  wait(6400ms)
  tab.press("space")
  wait(3400ms)
  expect field_of(tab).whiteness(xy(653.0, 21.0)) > 30
  wait(600ms)
  expect field_of(tab).whiteness(xy(653.0, 21.0)) == 20
}

test "the band is where the collie is at 6.2 s, which is a winning time" {
  set_time_limit(3m)
  tab = open_game()
  wait(400ms)

  // Each of these looks across the place where the band's outer edge would be.
  for (x, y, is_band) in [(785.0, 242.0, true), (615.0, 242.0, false), (900.0, 214.0, false)] {
    expect [-1.0, 0.0, 1.0].any(step => field_of(tab).whiteness(xy(x, y + step)) > 80) == is_band
  }

  // On the next lap your neighbors are grazing as the collie passes, so the band sits that one out.
  for is_band in [false, true] {
    wait(9s)
    expect [-1.0, 0.0, 1.0].any(step => field_of(tab).whiteness(xy(785.0, 242.0 + step)) > 80)
      == is_band
  }
}

test "past the parish, the band takes one setback and Now takes two" {
  set_time_limit(3m)
  setbacks = each(0..3)

  // You're given the dachshund, whose band starts at 4.4 s.
  tab = open_election(:county, none, setbacks: setbacks)
  wait(1400ms)
  expect [-1.0, 0.0, 1.0].any(step => field_of(tab).whiteness(xy(938.0 + step, 186.0)) > 80)
    == (setbacks > 0)
  wait(3400ms)
  expect tab.texts(css("#bleat strong")) == [if setbacks == 2 { "Now!" } else { "Bleat" }]

  // Nobody is urged to bleat from behind a dialog.
  tab.press("?")
  expect tab.texts(css("#bleat strong")) == ["Bleat"]
}

// How many of the seven rays behind you and under you are drawn, in the first election. The others
// are too near YOU, your head or a neighbor's.
fn rays_from_you(tab: BrowserTab) -> Int {
  (field, paddock) = (field_of(tab), Election(:paddock, none))
  (yours, radius) = (field.sheet.place(paddock.voices[0].place), 35.0 * sheep_scale(paddock))
  angles = List.filled_by(7, ray => F64(ray + 4) * tau / 16.0)
  angles.count(angle => field.whiteness(yours + polar(radius, angle)) > 200)
}

test "rays burst from you while the button says Now, and are gone in the frame after you bleat" {
  set_time_limit(3m)
  tab = open_game()
  tab.set_frame_rate(10)
  wait(5s)
  expect rays_from_you(tab) == 0
  wait(1400ms)
  expect tab.texts(css("#bleat strong")) == ["Now!"] and rays_from_you(tab) == 7
  tab.press("space")
  wait(100ms)
  expect rays_from_you(tab) == 0
}

// The words under the track are told apart by where they end, since each has its own length.
fn band_says(tab: BrowserTab, words: Str) -> Bool {
  end = xy(700.0 + width_of(words, 13.0) / 2.0, 284.0)
  has_ink_between(tab, end + xy(-8.0, -3.0), end + xy(-4.0, 3.0))
    and not has_ink_between(tab, end + xy(3.0, 0.0), end + xy(14.0, 0.0))
}

// ON THE BAND is lettered on a white plate, and this looks at both ends of that.
fn is_lit(tab: BrowserTab) -> Bool {
  [-86.0, 86.0].all(x => field_of(tab).whiteness_by_rock(xy(x, 284.0)) > 240)
}

test "the band isn't lit while it's only between the collie's legs, and goes out as you bleat" {
  set_time_limit(3m)
  tab = open_election(:county, Dog.old_dog, setbacks: 1)
  tab.click("Back the Collie")
  tab.set_frame_rate(10)
  for pause in [9900ms, 200ms] {
    wait(pause)
    expect not is_lit(tab) and band_says(tab, "BLEAT WHEN THE BAND LIGHTS UP")
  }

  wait(200ms)
  expect is_lit(tab)
  tab.press("space")
  wait(100ms)
  expect not is_lit(tab) and band_says(tab, "BLEAT WHEN THE BAND LIGHTS UP")
  hear(tab, "The baas have it! Your Collie has a mandate, with 48 votes.")
}

test "through a whole poll, the band is lit just when your dog is on it and you can bleat" {
  set_time_limit(5m)
  tab = open_election(:paddock, Dog.collie)
  tab.click("Back the Puppy")
  bleat_at(tab, [0s])

  // The puppy crosses its usual band from 2.5 s, while this bleat is in the air, and from 20.5 s.
  for time in 100..=39_000 by 100 {
    wait(100ms)
    expect is_lit(tab) == (20_640 <= time < 21_500 or time >= 38_640)
  }

  tab.press("?")
  wait(100ms)
  expect not is_lit(tab)
  tab.press("escape")
  wait(100ms)
  expect is_lit(tab)
}

test "a second bleat on the lit band wins the puppy its mandate" {
  set_time_limit(3m)
  tab = open_election(:paddock, Dog.collie)
  tab.click("Back the Puppy")
  bleat_at(tab, [0s])
  wait(21s)
  expect is_lit(tab)
  tab.press("space")
  hear(tab, "The baas have it! Your Puppy")
  expect playing.tallies(tab)[1..] == ["12/14", "21/14"]
}

test "after the dome, one setback brings back the band without Now, and a bleat on it wins" {
  set_time_limit(3m)
  tab = open_career(Career { ..carrying(6), incumbent: Dog.poodle, setbacks: 1, further_terms: 6 })
  tab.click("Back the Collie")
  wait(7400ms)
  tab.set_frame_rate(100)
  wait(200ms)
  expect not is_lit(tab)
  wait(245ms)
  expect is_lit(tab) and tab.texts(css("#bleat strong")) == ["Bleat"]
  tab.press("space")
  tab.set_frame_rate(5)
  hear(tab, "The baas have it! Your Collie has a mandate, with 77 votes.")
}

test "the shortest band lights up on both sides of the dog that hides it, even on a phone" {
  set_time_limit(5m)
  (width, height) = each((1280, 800), (390, 844), (844, 390))
  tab = open_election(:county, Dog.old_dog, setbacks: 1)
  tab.resize(width, height, pixel_ratio: 2.0)
  tab.click("Back the Collie")
  middle = step_of(Venue.county.parade(), 0, 10_340).place - xy(0.0, 18.0)

  // These are on both sides of the dog, clear of the lettering above it and below it.
  points = [-1.0, 0.0, 1.0, 7.0, 8.0, 9.0].map(ray => middle + polar(60.0, ray * tau / 16.0))
  wait(10s)
  for is_on_it in [false, true, false] {
    white = points.count(point => field_of(tab).whiteness_by_rock(point) > 240)
    expect is_lit(tab) == is_on_it and white == if is_on_it { 6 } else { 0 }
    wait(400ms)
  }
}

test "when the votes that are in leave too short a chance, there's no band until the next poll" {
  set_time_limit(3m)
  tab = open_election(:farmyard, Dog.puppy)
  tab.click("Back the Old Dog")
  bleat_at(tab, [2s])
  expect band_says(tab, "THE BAND COMES NEXT LAP")
  for pause in [7200ms, 6800ms] {
    wait(pause)
    expect band_says(tab, "NO BAND: JUDGE IT YOURSELF")
  }

  expect playing.tallies(tab)[2] == "15/20"
  tab.press("space")
  hear(tab, "The baas have it! Your Old Dog")
  hear(tab, "Win the ")
  expect not band_says(tab, "NO BAND: JUDGE IT YOURSELF")
}

// On a wide screen, these are the upper left, upper right, lower left and lower right.
const barns = [xy(-245.0, -235.0), xy(245.0, -235.0), xy(-245.0, 235.0), xy(245.0, 235.0)]

fn has_ink_between(tab: BrowserTab, from: Vector, to: Vector) -> Bool {
  9.any_below(step => field_of(tab).whiteness(from.toward(to, F64(step) / 8.0)) > 120)
}

test "only the barns that no bleat can reach are boarded up, and lose the lettering ECHO BARN" {
  set_time_limit(3m)
  (venue, incumbent, closed) = each(
    (Venue.parliament, Dog.old_dog, [false, true, false, true]),
    (Venue.senate, Dog.old_dog, [false, false, true, false]),
    (Venue.parliament, Dog.collie, [false, false, false, false]),
  )
  tab = open_election(venue, incumbent)
  wait(400ms)

  // The boards cross the bare wall beside the door. CLOSED is too short to cover the E of ECHO.
  expect barns.map(barn => has_ink_between(tab, barn + xy(-24.0, -6.0), barn + xy(-24.0, 2.0)))
    == closed
  expect barns.map(barn => not has_ink_between(tab, barn + xy(-29.0, 35.0), barn + xy(-21.0, 35.0)))
    == closed
}

test "the dome over the flock has a sign, which is longer if it's closed, and points at the middle" {
  set_time_limit(3m)
  (venue, incumbent) = each(
    (Venue.parliament, Dog.old_dog),
    (Venue.parliament, Dog.collie),
    (Venue.senate, Dog.old_dog),
  )
  tab = open_election(venue, incumbent)
  wait(400ms)

  // These cross the arrow's head, the sign's first word, and the end of DOME CLOSED.
  has_dome = venue == :parliament
  expect has_ink_between(tab, xy(30.0, 15.0), xy(34.0, 17.0)) == has_dome
  expect has_ink_between(tab, xy(287.0, 139.0), xy(299.0, 139.0)) == has_dome
  expect has_ink_between(tab, xy(355.0, 139.0), xy(363.0, 139.0))
    == (has_dome and incumbent == :old_dog)
}

// The most white that there is on a line, at about every pixel of it.
fn most_white(tab: BrowserTab, from: Vector, to: Vector) -> Int {
  List.filled_by(61, step => field_of(tab).whiteness(from.toward(to, F64(step) / 60.0))).max()
    else 0
}

test "neither the fence nor a column strikes through YOUR DOG" {
  set_time_limit(3m)
  (venue, time) = each((Venue.paddock, 3700), (Venue.parliament, 2600))
  tab = open_election(venue, none)
  tab.set_frame_rate(10)
  wait(Duration.from_ms(time))

  // These run just above the letters, and down the space between the words.
  label = xy(700.0, -77.0) + step_of(venue.parade(), 0, time).place
  expect most_white(tab, label + xy(-34.0, -8.0), label + xy(34.0, -8.0)) <= 20
  expect most_white(tab, label + xy(4.0, -8.0), label + xy(4.0, 8.0)) <= 20
  expect most_white(tab, label + xy(-34.0, 0.0), label + xy(34.0, 0.0)) > 200
}

test "on an upright phone, the swelling word stops short of THE ROCK" {
  set_time_limit(3m)
  tab = open_game()
  tab.resize(390, 844)
  playing.bleat_at(tab, [6400ms])
  wait(2800ms)

  // Thin arcs cross the rock too, but only the word has strokes as broad as this.
  var is_below = false
  for _ in 0..7 {
    for x in -40..=40 by 4 {
      expect not [-500.0, -484.0].any(y => is_broad_stroke(tab, xy(F64(x), y)))
      is_below = is_below or is_broad_stroke(tab, xy(F64(x), -448.0))
    }

    wait(100ms)
  }

  expect is_below
}

fn is_broad_stroke(tab: BrowserTab, point: Vector) -> Bool {
  [-6.0, -3.0, 0.0, 3.0, 6.0].all(down => field_of(tab).whiteness(point + xy(0.0, down)) == 255)
}

// Whether a line of the stamp, which is tilted, ends just where these words would.
fn stamp_says(tab: BrowserTab, words: Str, down: F64, size: F64) -> Bool {
  (along, below) = (polar(1.0, -0.11), polar(1.0, tau / 4.0 - 0.11))
  end = along * (width_of(words, size) / 2.0) + below * down
  most_white(tab, end - along * (0.6 * size), end) > 120
    and most_white(tab, end + along * 3.0, end + along * (0.6 * size)) <= 20
}

test "the stamp comes down with the result's heading over its small print" {
  set_time_limit(5m)
  (times, heading, small_print) = each_stamp()
  tab = open_game()
  bleat_at(tab, times)
  wait(6s)
  expect stamp_says(tab, heading, -16.0, 46.0) and stamp_says(tab, small_print, 38.0, 20.0)
}

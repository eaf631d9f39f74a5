import test_tabs { BoundingBox, BrowserTab, css, wait }
import ./drawing/marking { mark_scale }
import ./looking { exhibit_of }
import ./playing {
  after_bleats, bleat_at, breaths_left, clerk_says, field, hear, open_election, open_game, tallies,
}
import ./rules/dog { Dog }
import ./rules/election { Election }
import ./rules/model { slow_marks }
import ./vector { Vector }

with test_tabs

const slider = "Time since the bleat"

fn time_shown(tab: BrowserTab) -> Text { tab.texts(css(".replay span")).join("") }
fn is_open(tab: BrowserTab) -> Bool { tab.count(css("dialog")) == 1 }
fn key(tab: BrowserTab) -> Text { tab.texts(css(".key b")).join(", ") }
fn lettering(tab: BrowserTab) -> Text { tab.texts(css("dialog h3")).join("") }
fn early_or_late(tab: BrowserTab) -> Text { tab.texts(css(".early-or-late")).join("") }
fn returns(tab: BrowserTab) -> Text { tab.texts(css(".returns li")).join(", ") }
fn finding(tab: BrowserTab) -> Text { tab.texts(css(".finding")).join("") }

// An inked line is at least this white, and a penciled one isn't.
const inked_white = 216

// Reads each sheep's mark off the drawing, by its shape. It's none for one that isn't inked yet.
fn drawn_marks(tab: BrowserTab, election: Election) -> List<Mark?> {
  wait(100ms)
  exhibit = exhibit_of(tab)
  shapes: List<(Mark, List<Vector>)> = [
    (:your_dog, [xy(0.0, 0.0), xy(0.0, 8.0), xy(-7.0, 0.0)]),
    (:spoiled, [xy(0.0, 0.0), xy(6.0, 6.0), xy(-6.0, 6.0)]),
    (:unreached, [xy(0.0, 0.0), xy(6.0, 0.0), xy(-6.0, 0.0)]),
    (:grazing, [xy(9.0, -8.0), xy(-9.0, -8.0), xy(0.0, 9.0)]),
    (:rival, [xy(0.0, -11.0), xy(-6.0, -1.0), xy(0.0, 10.0)]),
  ]

  scale = mark_scale(exhibit.sheet, election)
  election.voices[..election.venue.sheep].map(sheep => {
    place = exhibit.sheet.place(sheep.place)
    shapes
      .first_where(((_, points)) => {
        points.all(point => exhibit.whiteness(place + point * scale) >= inked_white)
      })
      .map(((mark, _)) => mark)
  })
}

// What the plain model makes of a bleat for the collie.
fn true_marks(election: Election, time: Int) -> List<Mark?> {
  slow_marks(election.voices, election.parade, time, :collie)[..election.venue.sheep]
}

const paddock = Election(:paddock, none)

test "moving a bleat shows what it would have got, and changes nothing" {
  set_time_limit(3m)
  tab = after_bleats([7500ms])
  tab.click("Recount")
  expect lettering(tab) == "AS BLEATED" and early_or_late(tab) == "You were 0.2s late."
  expect tab.texts(css(".key li"))
    == ["For your dog 2", "For a rival 0", "Spoiled 3", "Grazing 6", "Never reached 15"]
  expect finding(tab) == "No dog had a mandate."
  expect drawn_marks(tab, paddock) == true_marks(paddock, 7500)

  tab.click("Earlier")
  expect lettering(tab) == "PROPOSED" and key(tab) == "11, 0, 4, 9, 2"
  expect finding(tab) == "0.1s earlier, no dog would have a mandate."
  tab.click("Earlier")
  expect key(tab) == "17, 0, 1, 7, 1" and early_or_late(tab) == "You were 0.2s late."
  expect finding(tab) == "0.2s earlier, your Collie would have a mandate."
  expect drawn_marks(tab, paddock) == true_marks(paddock, 7300)
  expect tab.texts(css("figcaption")) == ["PROPOSED"]

  tab.click("Close")
  expect tallies(tab) == ["2/14", "0/14", "0/14"] and breaths_left(tab) == "2 breaths"
  expect not is_open(tab) and tab.stored(:local, "minutes") is none
}

test "the strip has 41 moments, and shows the winning ones, the real one and the one shown" {
  set_time_limit(3m)
  tab = after_bleats([7500ms])
  tab.press("r")
  moments = tab.bounding_boxes(css(".strip rect"))
  expect moments.size == 41

  var winning = List<BoundingBox>()
  for i, moment in moments {
    votes = true_marks(paddock, 5500 + 100 * i).count(mark => mark == Mark.your_dog)
    if votes >= 14 { winning.push(moment) }
  }

  expect tab.bounding_boxes(css(".wins")) == winning
  expect tab.name_of(css(".strip")).ends_with("0.3s earlier, 0.2s earlier.")

  for _ in 0..3 { tab.click("Earlier") }
  for (pointer, place) in [(".real", 20), (".shown", 17)] {
    box = tab.bounding_box(css(pointer))
    expect moments[place].x < box.x + box.width / 2.0 < moments[place + 1].x
  }

  expect tab.has_text(css(".strip"), "SHOWN −0.3s")
}

test "the slider starts with only you crying, and the puppy on the rock" {
  set_time_limit(3m)
  tab = after_bleats([7500ms])
  tab.press("r")
  expect tab.value(slider) == "100" and time_shown(tab) == "4.2s"
  tab.press_in(slider, "home")
  expect time_shown(tab) == "0.0s"
  inked = drawn_marks(tab, paddock)
  expect inked[0] == Mark.your_dog and inked[1..].all(mark => mark is none)

  // These are in the collie's head, the old dog's low muzzle and every dog's chest. The last is
  // where a neighbor's head is until 8 s.
  exhibit = exhibit_of(tab)
  sheet = exhibit.sheet
  on_the_rock = [xy(-30.0, -60.0), xy(-47.0, -40.0), xy(-8.0, -26.0)]
  points = on_the_rock.map(point => sheet.rock() + point * sheet.rock_scale()) + [xy(-173.0, 48.0)]
  expect points.map(point => exhibit.whiteness(point) >= inked_white) == [false, false, true, true]
  tab.type(slider, "50")
  wait(200ms)
  expect points.map(point => exhibit.whiteness(point) >= inked_white) == [true, false, true, false]
}

test "Play runs from the start at half speed, until its end or until you touch a control" {
  set_time_limit(3m)
  tab = after_bleats([7500ms])
  for press in ["r", "space"] { tab.press(press) }
  expect time_shown(tab) == "0.0s"
  wait(4100ms)
  expect time_shown(tab) == "2.0s"
  tab.click("Play")
  wait(1100ms)
  expect time_shown(tab) == "0.5s"
  wait(9s)
  expect tab.value(slider) == "100"

  tab.click("Play")
  tab.press_in(slider, "right")
  wait(1s)
  expect tab.value(slider) == "1"
  for button in ["Later", "Bleat 1"] {
    for press in ["Play", button] { tab.click(press) }
    wait(500ms)
    expect tab.value(slider) == "100"
  }
}

test "Play waits while the tab is hidden, and goes on from there" {
  set_time_limit(3m)
  tab = after_bleats([7500ms])
  tab.press("r")
  tab.set_frame_rate(60)
  tab.click("Play")
  wait(2050ms)
  expect time_shown(tab) == "1.0s"
  tab.hide()
  wait(1m)
  tab.show()
  wait(20ms)
  expect time_shown(tab) == "1.1s"
  wait(2s)
  expect time_shown(tab) == "2.1s"
}

test "under a caretaker's stamp, each of the three bleats has its own tallies and its own miss" {
  set_time_limit(3m)
  tab = after_bleats([1200ms, 8800ms, 15_800ms])
  expect clerk_says(tab).starts_with("The Old Dog scrapes in")
  tab.press("r")
  for (bleat, votes, miss) in [
    ("Bleat 1", "Collie ★ 0/14, Old Dog 1/14, Puppy 0/14", "No real chance came within 2s."),
    ("Bleat 2", "Collie ★ 0/14, Old Dog 2/14, Puppy 0/14", "You were 1.5s late."),
    ("Bleat 3", "Collie ★ 1/14, Old Dog 2/14, Puppy 0/14", "You were 0.7s early."),
  ] {
    tab.click(bleat)
    expect returns(tab) == votes
      and early_or_late(tab) == miss
      and finding(tab) == "No dog had a mandate."
  }
}

test "a closed poll's bleats can each be recounted, until you reload" {
  set_time_limit(3m)
  tab = after_bleats([7400ms, 13_600ms])
  tab.press("r")
  expect key(tab) == "0, 18, 8, 0, 0" and finding(tab) == "The Puppy had a mandate."
  for _ in 0..2 { tab.click("Later") }
  expect key(tab) == "6, 10, 10, 0, 0"
    and finding(tab).ends_with("your Collie would have a mandate.")
  expect returns(tab) == "Collie ★ 17/14, Old Dog 0/14, Puppy 10/14"

  tab.click("Bleat 1")
  expect lettering(tab) == "AS BLEATED" and key(tab) == "11, 0, 4, 9, 2"
  expect early_or_late(tab) == "You were 0.1s late."
  expect returns(tab) == "Collie ★ 11/14, Old Dog 0/14, Puppy 0/14"
  for button in ["Later", "Bleat 1"] { tab.click(button) }
  expect lettering(tab) == "AS BLEATED"

  for speech in ["The Puppy takes office", "Win the Old Dog 14 votes."] {
    tab.press("escape")
    hear(tab, speech)
    for press in ["2", "r"] { tab.press(press) }
    expect tab.texts(css(".bleats button")) == ["Bleat 1", "Bleat 2"]
      and key(tab) == "0, 18, 8, 0, 0"
    expect returns(tab) == "Collie ★ 11/14, Old Dog 0/14, Puppy 18/14"
    expect drawn_marks(tab, paddock) == true_marks(paddock, 13_600)
  }

  // The game's own keys don't get through it, even once a tap has taken the focus off its controls.
  tab.tap(css("#exhibit"))
  for press in ["3", "space", "enter", "?", "escape"] { tab.press(press) }
  expect not is_open(tab)
    and tab.is_checked("Back the Old Dog")
    and breaths_left(tab) == "3 breaths"

  tab.reload()
  tab.press("r")
  expect not is_open(tab) and tab.is_disabled("Recount") and field(tab).contains("spiral")
}

test "there's no recount before a bleat or during one, and the game waits behind it" {
  set_time_limit(5m)
  tab = open_game()
  tab.press("r")
  expect not is_open(tab) and tab.is_disabled("Recount")
  bleat_at(tab, [1s])
  wait(2s)
  tab.press("r")
  expect not is_open(tab) and tab.is_disabled("Recount")
  wait(2500ms)
  expect clerk_says(tab).ends_with("No real chance came within 2s.")

  tab.press("r")
  expect key(tab) == "0, 1, 0, 5, 20" and early_or_late(tab) == "No real chance came within 2s."
  expect tab.count(css(".wins")) == 0 and tab.name_of(css(".strip")) == "Winning moments: none."
  tab.click("Play")
  tab.tap(css("#exhibit"))
  wait(1m)
  tab.press("escape")
  expect breaths_left(tab) == "2 breaths"

  bleat_at(tab, [900ms])
  tab.press("r")
  expect not is_open(tab) and tab.is_disabled("Recount")
  hear(tab, "The baas have it! Your Collie has a mandate, with 26 votes.")
}

test "a win is neither early nor late, and its recount lasts until you bleat in the farmyard" {
  set_time_limit(3m)
  tab = after_bleats([6400ms])
  hear(tab, "Win the Old Dog 20 votes.")
  tab.press("r")
  expect key(tab) == "26, 0, 0, 0, 0" and early_or_late(tab) == "The baas had it."
  expect finding(tab) == "Your Collie had a mandate."
  expect drawn_marks(tab, paddock) == true_marks(paddock, 6400)

  for press in ["escape", "space", "r"] { tab.press(press) }
  expect not is_open(tab)
  wait(8s)
  tab.press("r")
  expect tab.name_of(css("#exhibit")).starts_with("The Farmyard")
  expect tab.texts(css(".bleats button")) == ["Bleat 1"] and returns(tab).contains("Old Dog ★")
}

test "parliament's marks can be told apart on a phone, either way up" {
  set_time_limit(5m)
  (width, height) = each((390, 844), (844, 390))
  parliament = Election(:parliament, Dog.collie)
  tab = open_election(:parliament, Dog.collie)
  tab.resize(width, height)
  bleat_at(tab, [8700ms])
  wait(8500ms)
  expect clerk_says(tab).ends_with("You were 0.7s early.")
  tab.resize(width, height, pixel_ratio: 3.0)
  tab.tap("Recount")
  expect key(tab) == "20, 40, 16, 2, 0"
  expect drawn_marks(tab, parliament) == true_marks(parliament, 8700)
}

fn is_within(box: BoundingBox, frame: BoundingBox) -> Bool {
  frame.x <= box.x
    and box.x + box.width <= frame.x + frame.width
    and frame.y <= box.y
    and box.y + box.height <= frame.y + frame.height
}

test "on a phone the clerk's longest line is whole, and the recount is all in view as it's worked" {
  set_time_limit(5m)
  (width, height) = each((390, 844), (844, 390))
  tab = open_election(:parliament, Dog.dachshund, has_touch: true)
  tab.resize(width, height)
  before = tab.bounding_box(css("#field"))
  bleat_at(tab, [3s, 14_600ms, 24s])
  wait(6s)
  expect clerk_says(tab)
    == "The Dachshund scrapes in with 34 votes. That's no mandate, so the flock doesn't rise."
      + " No real chance came within 2s."
  expect is_within(tab.bounding_box(css(".clerk span")), tab.bounding_box(css(".clerk")))
  expect tab.bounding_box(css("#field")) == before

  tab.tap("Recount")
  screen = BoundingBox { x: 0.0, y: 0.0, width: F64(width), height: F64(height) }
  drawing = tab.bounding_box(css("#exhibit"))
  for control in ["Bleat 1", "Earlier", "Later", "Play", slider] {
    tab.tap(control)
    expect tab.bounding_box(css("#exhibit")) == drawing and is_within(drawing, screen)
    for box in tab.bounding_boxes(css("dialog :is(button, input, li, p, .strip)")) {
      expect is_within(box, screen) and not box.overlaps(drawing)
    }
  }

  expect tab.value(slider) == "50" and not tab.overflows_horizontally(css(".findings, .key li"))
  expect tab.bounding_boxes(css("dialog :is(button, input)")).all(box => box.height >= 44.0)

  // With less room the findings scroll, and don't pile up on each other.
  tab.resize(320, 480)
  expect not tab.bounding_box(css(".strip")).overlaps(tab.bounding_box("Earlier"))
}

test "a bleat moves 2 s either way and no further, from the keyboard" {
  set_time_limit(3m)
  tab = after_bleats([1s])
  tab.press("r")
  for (button, presses, limit) in [("Earlier", 22, "2.0s earlier"), ("Later", 42, "2.0s later")] {
    tab.focus(button)
    for _ in 0..presses { tab.press("space") }
    expect finding(tab).starts_with(limit) and tab.is_disabled(button) and tab.is_focused(button)
  }

  tab.press("escape")
  expect breaths_left(tab) == "2 breaths"
}

test "starting over clears it, and so does another tab's career, even while it's open" {
  set_time_limit(3m)
  tab = after_bleats([1s])
  if each(false, true) {
    for button in ["The record", "Start over", "Dissolve"] { tab.click(button) }
  } else {
    tab.press("r")
    _ = open_election(:farmyard, none)
    expect field(tab).starts_with("The Farmyard")
  }

  tab.press("r")
  expect not is_open(tab) and tab.is_disabled("Recount")
  tab.press("space")
  expect breaths_left(tab) == "2 breaths"
}

// The whole drawing, from the back to the front.
import ../clerk { delay_in_seconds }
import ../rules/coaching { BandLight }
import ../rules/cry { you }
import ../rules/dog { Dog }
import ../rules/election { Election }
import ../rules/mark { Mark }
import ../rules/poll { Poll }
import ../vector { xy }
import ./arcs { draw_construction, draw_sound }
import ./buildings { draw_capitol, draw_echoes }
import ./flock { draw_detail, draw_flock, point_you_out, sheep_scale }
import ./herding { draw_drove, draw_guide, draw_herder }
import ./hustings {
  draw_band, draw_parade, draw_rock, draw_track, name_the_rock, point_out_your_dog,
}
import ./marking { draw_marks }
import ./pen { Pen, ease }
import ./sheet { Sheet }

pub fn draw_poll(pen: Pen, sheet: Sheet, poll: Poll, backed: Dog) {
  draw_site(pen, sheet, poll)
  draw_delay(pen, sheet, poll.election)
  draw_guide(pen, sheet, poll.election, 1.0)
  draw_construction(pen, sheet, poll)
  draw_flock(pen, sheet, poll)
  point_you_out(pen, sheet, poll.election)
  draw_dogs_and_sound(pen, sheet, poll, backed)
}

pub fn draw_recount(pen: Pen, sheet: Sheet, replay: Poll, backed: Dog, marks: [Mark?]) {
  draw_echoes(pen, sheet, replay)
  draw_construction(pen, sheet, replay)
  draw_flock(pen, sheet, replay)
  sheet.at_rock(pen, () => {
    draw_rock(pen)
    draw_track(pen, replay.election.parade)
  })

  draw_dogs_and_sound(pen, sheet, replay, backed)
  draw_marks(pen, sheet, replay, marks)
}

// The lettering comes last, so that nothing is drawn through it.
fn draw_dogs_and_sound(pen: Pen, sheet: Sheet, poll: Poll, backed: Dog) {
  parade = poll.election.parade
  sheet.at_rock(pen, () => draw_parade(pen, parade, poll.clock))
  draw_sound(pen, sheet, poll)
  sheet.at_rock(pen, () => {
    name_the_rock(pen)
    point_out_your_dog(pen, parade, poll.clock, backed)
  })
}

// `progress` runs from 0, with the flock as it stood `before`, to 1, when the new poll opens.
pub fn draw_herding(
  pen: Pen,
  sheet: Sheet,
  poll: Poll,
  backed: Dog,
  before: Election,
  progress: F64,
) {
  election = poll.election
  draw_site(pen, sheet, poll)
  draw_guide(pen, sheet, election, progress)
  draw_drove(pen, sheet, before, poll, progress)
  sheet.at_rock(pen, () => {
    name_the_rock(pen)
    draw_parade(pen, election.parade, poll.clock, away: election.incumbent)
    if backed != election.incumbent { point_out_your_dog(pen, election.parade, poll.clock, backed) }
  })

  draw_herder(pen, sheet, poll, progress)
}

// The help goes under everything else.
pub fn draw_help(
  pen: Pen,
  sheet: Sheet,
  election: Election,
  backed: Dog,
  light: BandLight,
  is_prompting: Bool,
) {
  sheet.at_rock(pen, () => draw_band(pen, election.parade, backed, light))
  if not is_prompting { return }

  // Rays burst from you while the button says "Now!".
  pen.ink(1.0, width: 2.0)
  pen.at(sheet.place(election.voices[you].place), scale: sheep_scale(election), () => {
    pen.rays(31.0, long: 44.0, short: 38.0)
  })
}

// A rubber stamp comes down on the flock, `age` milliseconds after the verdict.
pub fn draw_stamp(pen: Pen, heading: Str, small_print: Str, age: Int) {
  landed = ease(F64(age), 0.0, 180.0)
  pen.at(xy(0.0, 0.0), scale: 1.6 - 0.6 * landed, tilt: -0.11, () => {
    pen.ink(landed, width: 5.0)
    pen.shape("M-265 -66h530v132h-530Z")
    pen.ink(landed, width: 1.5)
    pen.sketch("M-255 -56h510v112h-510ZM-255 18h510")
    pen.letter(heading.upper_ascii(), xy(0.0, -16.0), size: 46.0, weight: 700)
    pen.letter(small_print.upper_ascii(), xy(0.0, 38.0), size: 20.0)
  })
}

fn draw_site(pen: Pen, sheet: Sheet, poll: Poll) {
  if sheet.has_room_for_detail() { draw_detail(pen, poll) }
  draw_echoes(pen, sheet, poll)
  sheet.at_rock(pen, () => {
    draw_capitol(pen, poll.election.venue)
    draw_rock(pen)
    draw_track(pen, poll.election.parade)
  })
}

// The distance from you to the rock is dimensioned in seconds.
fn draw_delay(pen: Pen, sheet: Sheet, election: Election) {
  (yours, rock) = (sheet.place(election.voices[you].place), sheet.rock())
  (from, to) = if sheet.is_tall {
    (xy(328.0, yours.y), xy(328.0, rock.y))
  } else {
    (xy(yours.x, 312.0), xy(rock.x, 312.0))
  }

  pen.ink(0.25, width: 0.8)
  pen.dashed([16.0, 4.0, 2.0, 4.0], () => {
    pen.line([yours, from])
    pen.line([rock.toward(to, 0.3), to])
  })

  pen.ink(0.9, width: 0.9)
  pen.dimension(from, to, "{delay_in_seconds(election)} AS THE BAA FLIES", size: 14.0)
}

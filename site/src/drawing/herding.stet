// The winner runs its idea of order onto the field, and the flock falls in behind it. Everywhere
// here, `progress` runs from 0 to 1 over the whole herding.
import math { pi, tau }
import ../rules/dog { Dog }
import ../rules/election { Election }
import ../rules/formation { guide, longest_step }
import ../rules/poll { Poll }
import ../vector { Vector, polar, xy }
import ./dogs { draw_dog }
import ./flock { pose_of, sheep_scale, stance }
import ./hustings { step_of }
import ./pen { Pen, ease, quirk }
import ./sheep { Pose, draw_sheep }
import ./sheet { Sheet }

// The dog comes down from the rock, runs its guide between these two, and rejoins the parade.
const sets_off = 0.12
const finishes = 0.86

fn share_run(progress: F64) -> F64 {
  ((progress - sets_off) / (finishes - sets_off)).clamp(0.0, 0.999)
}

// As much of the guide as the dog has run. It stays faintly under the election.
pub fn draw_guide(pen: Pen, sheet: Sheet, election: Election, progress: F64) {
  dog = election.incumbent else return
  pen.ink(0.9 - 0.65 * ease(progress, finishes, 1.0), width: 1.2)
  var stroke = List<Vector>()
  for i in 0..=300 {
    point = sheet.turned(guide(dog, election.venue, share_run(progress) * F64(i) / 300.0))
    if stroke.last() is some(last) and (point - last).length() > longest_step {
      pen.line(stroke)
      stroke.clear()
    }

    stroke.push(point)
  }

  pen.line(stroke)
}

pub fn draw_drove(pen: Pen, sheet: Sheet, before: Election, poll: Poll, progress: F64) {
  after = poll.election
  for i in reverse 0..after.venue.sheep {
    start = 0.08 + 0.4 * quirk(i + 7)
    moved = ease(progress, start, start + 0.42)
    hurry = (moved * pi).sin()
    stride = hurry * (progress * 90.0 + F64(i)).sin()

    // Newcomers trot in from well beyond the edge of the sheet. Nobody runs straight.
    to = sheet.place(after.voices[i].place)
    from = if i < before.venue.sheep {
      sheet.place(before.voices[i].place)
    } else {
      xy(-60.0 - sheet.origin.x / sheet.scale, to.y)
    }

    swerve = polar(straying_under(after.incumbent) * hurry, (quirk(i) + moved * 0.5) * tau)
    place = from.toward(to, moved) + swerve - xy(0.0, 5.0 * stride.abs())

    (facing, tilt) = stance(if moved < 0.5 { before } else { after }, i)
    scale = sheep_scale(before) + (sheep_scale(after) - sheep_scale(before)) * moved
    resting = pose_of(poll, i)
    pose = Pose { ..resting, lift: max(resting.lift, hurry), stride }
    pen.at(
      place,
      scale: scale,
      facing: facing,
      tilt: tilt * (1.0 - hurry),
      () => draw_sheep(pen, pose),
    )
  }
}

// How far a sheep strays from the straight way to its place.
fn straying_under(dog: Dog?) -> F64 {
  if dog == Dog.puppy { 130.0 } else { 35.0 }
}

pub fn draw_herder(pen: Pen, sheet: Sheet, poll: Poll, progress: F64) {
  dog = poll.election.incumbent else return
  place = herder_at(sheet, poll, dog, progress)
  facing = 1.0.copysign(herder_at(sheet, poll, dog, progress + 0.002).x - place.x)
  beat = (progress * 150.0).sin()
  pen.ink(1.0, width: 1.4)
  pen.at(place, scale: 1.15 - 0.3 * ease(progress, finishes, 1.0), facing: facing, () => {
    draw_dog(pen, dog, is_solid: true, stride: 1.6 * beat, wag: beat)
  })
}

fn herder_at(sheet: Sheet, poll: Poll, dog: Dog, progress: F64) -> Vector {
  // Averaging a short stretch of the guide carries the dog smoothly over its jumps.
  var on_guide = xy(0.0, 20.0)
  for i in 0..12 {
    share = share_run(progress - 0.002 * F64(i))
    on_guide += sheet.turned(guide(dog, poll.election.venue, share)) / 12.0
  }

  step = step_of(poll.election.parade, Int(dog), poll.clock)
  in_parade = sheet.rock() + step.place * sheet.rock_scale()
  sheet.rock()
    .toward(on_guide, ease(progress, 0.0, sets_off))
    .toward(in_parade, ease(progress, finishes, 1.0))
}

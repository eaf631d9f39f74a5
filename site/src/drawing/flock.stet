// The flock as it stands in an election, with the surveyor's notes on it.
import ../rules/cry { you }
import ../rules/election { Election }
import ../rules/poll { Poll }
import ../vector { Vector, xy }
import ./pen { Pen, ease, quirk }
import ./sheep { Pose, draw_sheep, head_lift }
import ./sheet { Sheet }

// How long a sheep's mouth stays open.
const cry_length = 550

// A larger flock is drawn to a smaller scale.
pub fn sheep_scale(election: Election) -> F64 { F64(election.venue.earshot) / 108.0 }

// How a sheep has been left standing: which way it faces, and how far it has tipped over.
pub fn stance(election: Election, i: Int) -> (F64, F64) {
  either_way = if i == you or quirk(i) < 0.65 { 1.0 } else { -1.0 }
  match election.incumbent {
    some(:puppy) if i != you => (either_way, if i % 13 == 7 { 3.0 } else { quirk(i + 50) - 0.5 })
    none | some(:old_dog) => (either_way, 0.0)
    else => (1.0, 0.0)
  }
}

pub fn draw_flock(pen: Pen, sheet: Sheet, poll: Poll) {
  election = poll.election

  // You're drawn last, so that nobody stands in front of you.
  for i in reverse 0..election.venue.sheep {
    (facing, tilt) = stance(election, i)
    pose = pose_of(poll, i)
    scale = sheep_scale(election) * (if pose.is_crying { 1.12 } else { 1.0 })
    place = sheet.place(election.voices[i].place)
    pen.at(place, scale: scale, facing: facing, tilt: tilt, () => draw_sheep(pen, pose))
  }

  measure_wool(pen, sheet, election)
  pen.ink(0.5, width: 1.0)
  yours = sheet.place(election.voices[you].place)
  pen.dashed([2.0, 6.0], () => pen.arc(yours, F64(election.venue.earshot)))
}

// Wool flashes as its sheep cries, and stays pale until the votes are in.
pub fn pose_of(poll: Poll, i: Int) -> Pose {
  var pose = match poll.election.voices[i].kind {
    :sheep(rhythm) => Pose { lift: head_lift(rhythm, poll.clock) }
    else => Pose { wash: 1.0 }
  }

  if poll.flight is some(bleat) and bleat.cries[i] is some(cry) and cry.heard_at <= poll.clock {
    age = poll.clock - cry.heard_at
    pose.wash = max(pose.wash, 0.9 - 0.6 * ease(F64(age), 0.0, F64(cry_length)))
    if age < cry_length { (pose.is_crying, pose.lift) = (true, 1.0) }
  }

  pose
}

// The sheep at the top and the right of the flock have room for a dimension line, except that on a
// tall sheet the track is in the way of the top one.
fn measure_wool(pen: Pen, sheet: Sheet, election: Election) {
  scale = sheep_scale(election)
  places = election.voices[1..election.venue.sheep].map(sheep => sheet.place(sheep.place))
  pen.ink(0.75, width: 0.8)
  if not sheet.is_tall and places.min_by(place => place.y) is some(top) {
    pen.dimension(top + xy(-18.0, -26.0) * scale, top + xy(18.0, -26.0) * scale, "WOOL 914 TYP.")
  }

  if places.max_by(place => place.x) is some(side) {
    pen.dimension(side + xy(38.0, -13.0) * scale, side + xy(38.0, 13.0) * scale, "610 UNSHORN")
  }
}

pub fn point_you_out(pen: Pen, sheet: Sheet, election: Election) {
  place = sheet.place(election.voices[you].place)
  pen.pointer("YOU", place + xy(-5.0, -18.0) * sheep_scale(election))
}

// An enlarged view of you, in the empty ground between the flock and the rock.
pub fn draw_detail(pen: Pen, poll: Poll) {
  pen.at(xy(412.0, -208.0), () => {
    pen.ink(0.5, width: 0.8)
    pen.dashed([14.0, 4.0, 2.0, 4.0], () => pen.arc(Vector {}, 86.0))
    pose = Pose { ..pose_of(poll, you), wash: 0.0 }
    pen.at(xy(2.0, -8.0), scale: 2.0, () => draw_sheep(pen, pose, weight: 0.7))
    pen.ink(0.75, width: 0.8)
    pen.dimension(xy(-33.0, 56.0), xy(37.0, 56.0), "914 ±3")
    pen.dimension(xy(-54.0, 17.0), xy(-54.0, -33.0), "FLUFF")
    pen.letter("DETAIL A: THE VOTER", xy(0.0, 102.0), size: 11.0)
  })
}

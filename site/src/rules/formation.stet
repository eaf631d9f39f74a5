// Each dog's idea of order: where the sheep stand, and in what order they lift their heads.
import math { pi, tau }
import ../vector { Vector, polar, xy }
import ./dog { Dog }
import ./ground { flock_radius, ms_per_unit }
import ./venue { Venue, tempo }

const radius: F64 = F64(flock_radius)
const golden_angle = 2.399963

// A step along a guide that's longer than this is a jump, as from one ring to the next.
pub const longest_step = 30.0

// Where each sheep stands under this dog, or under no government at all. Your place is the first.
pub fn places(government: Dog?, venue: Venue) -> List<Vector> {
  count = venue.sheep
  dog = government else return with_you_near(xy(-230.0, 20.0), cluster(count, radius))
  match dog {
    :collie => [Vector {}] + along_guide(dog, venue, count - 1)
    :old_dog => with_you_near(xy(-240.0, -40.0), huddles(count))
    :puppy => with_you_near(xy(-150.0, 0.0), along_guide(dog, venue, count))
    :dachshund => with_you_near(xy(-radius, 1.0), along_guide(dog, venue, count))
    :poodle =>
      with_you_near(xy(-radius, 0.0), cluster(3, 42.0) + along_guide(dog, venue, count - 3))
  }
}

// The line that a dog runs as it herds, as `t` goes from 0 up to 1.
pub fn guide(dog: Dog, venue: Venue, t: F64) -> Vector {
  // Lanes are a little less than earshot apart, so that a cry can cross between them.
  lane = F64(venue.earshot) * 0.92
  match dog {
    :collie => on_rings(t, (radius / lane).ceil())
    :old_dog => huddle_center((t * 4.0).floor()) + polar(104.0, t * 4.0 * tau)
    :puppy => polar(25.0 + (radius - 20.0) * t, t * radius / lane * tau)
    :dachshund => on_queues(t, lane)
    :poodle => polar(186.0 + 88.0 * (6.0 * t * tau).cos(), t * tau)
  }
}

// How long after yours a head at this place comes up, in milliseconds. Heads mostly rise in a wave
// that's a little faster than sound, so a cry that sets off late falls behind it and dies.
pub fn head_lag(dog: Dog?, venue: Venue, yours: Vector, place: Vector) -> F64 {
  pace = F64(ms_per_unit)
  away = place - yours
  match dog {
    some(:puppy) => (place.angle() - yours.angle()) / tau * F64(tempo(venue).period)
    some(:dachshund) => (away.x + away.y.abs() * 0.5) * pace * 0.75
    some(:collie) => away.length() * pace * 0.55
    some(:old_dog) => away.length() * pace * 0.95
    // The cry has to go round the petals, so this wave waits for it.
    some(:poodle) => away.length() * pace * 1.2
    none => away.length() * pace * 0.75
  }
}

fn with_you_near(spot: Vector, flock: [Vector]) -> List<Vector> {
  flock.sorted_by(place => (place - spot).length())
}

// Fills a disk evenly, as a sunflower does with its seeds.
fn cluster(count: Size, size: F64) -> List<Vector> {
  List.filled_by(
    count,
    i => polar(size * ((F64(i) + 0.5) / F64(count)).sqrt(), F64(i) * golden_angle),
  )
}

// Stragglers bridge three of the four gaps. The old dog never got round to the last.
fn huddles(count: Size) -> List<Vector> {
  var flock = List.filled_by(3, i => polar(150.0, 0.2 + pi / 4.0 + F64(i) * pi / 2.0))
  for i in 0..4 {
    center = huddle_center(F64(i))
    for place in cluster((count - flock.size) / (4 - i), 88.0) { flock.push(center + place) }
  }

  flock
}

fn huddle_center(number: F64) -> Vector { polar(188.0, 0.2 + number * pi / 2.0) }

fn on_rings(t: F64, rings: F64) -> Vector {
  polar(radius * ((t * rings).floor() + 1.0) / rings, t * rings * tau)
}

// Every other row is run backward.
fn on_queues(t: F64, lane: F64) -> Vector {
  rows = (1.85 * radius / lane).floor()
  row = (t * rows).floor()
  y = (row - (rows - 1.0) / 2.0) * lane
  across = (2.0 * (t * rows - row) - 1.0) * (1.0 - 2.0 * row.floor_mod(2.0))
  xy(across * (radius * radius - y * y).sqrt(), y)
}

// Spaces sheep evenly along a dog's guide, leaving out its jumps.
fn along_guide(dog: Dog, venue: Venue, count: Size) -> List<Vector> {
  samples = List.filled_by(2000, i => guide(dog, venue, F64(i) / 2000.0))
  var lengths: List<F64> = [0.0], total = 0.0
  for i in 1..samples.size {
    step = (samples[i] - samples[i - 1]).length()
    if step < longest_step { total += step }
    lengths.push(total)
  }

  List.filled_by(count, i => {
    wanted = total * (F64(i) + 0.5) / F64(count)
    samples[lengths.partition_point(length => length < wanted)]
  })
}

// The rock, and the track that the candidates walk round. The origin is the top of the rock.
import math { pi, tau }
import ../rules/band { Band }
import ../rules/coaching { BandLight }
import ../rules/dog { Dog }
import ../rules/parade { Parade, changeover }
import ../vector { Vector, polar, xy }
import ./dogs { draw_dog, height_of }
import ./pen { Pen }

const track_center = xy(0.0, 172.0)
const track_size = xy(235.0, 68.0)

// The track leaves the rock, and comes back to it, this many radians from straight behind.
const gap = 0.5

// A share of the way round, from the left foot of the rock to the right.
fn on_track(share: F64, outward: F64 = 0.0) -> Vector {
  ray = polar(1.0, -pi / 2.0 - gap - share * (tau - 2.0 * gap))
  track_center + xy(ray.x * (track_size.x + outward), ray.y * (track_size.y + outward))
}

fn walking_time(parade: Parade) -> Int { parade.lap() - parade.turn - changeover }

// How far round the track a dog is, when it's due on the rock after `wait`.
fn share_when_due_in(parade: Parade, wait: Int) -> F64 {
  1.0 - F64(wait - changeover) / F64(walking_time(parade))
}

// `height` runs from 0 on the track to 1 on the rock.
pub data Step { place: Vector, facing: F64 = -1.0, height: F64 = 0.0, is_standing: Bool = false }

fn Step.scale(self) -> F64 { 0.85 + 0.35 * @height }

// A dog stands, jumps down, walks the track, and jumps up again.
pub fn step_of(parade: Parade, place: Int, time: Int) -> Step {
  since = parade.since_turn(place, time)
  wait = parade.lap() - since
  if since < parade.turn - changeover {
    return Step { place: Vector {}, height: 1.0, is_standing: true }
  }

  if since < parade.turn { return jump(on_track(0.0), parade.turn - since) }
  if wait <= changeover { return jump(on_track(1.0), changeover - wait) }

  spot = on_track(share_when_due_in(parade, wait))
  turn = (spot.y - track_center.y) / 9.0
  Step { place: spot, facing: turn.abs().clamp(0.4, 1.0).copysign(turn) }
}

fn jump(foot: Vector, time_from_foot: Int) -> Step {
  height = F64(time_from_foot) / F64(changeover)
  Step { place: foot * (1.0 - height) - xy(0.0, 44.0 * (height * height * pi).sin()), height }
}

pub fn draw_rock(pen: Pen) {
  pen.ink(1.0, width: 1.8)
  pen.shape("M-56 0H52L64 18L60 34L78 52L88 90H-92L-84 58L-68 44L-70 20Z", wash: 0.08)
  pen.ink(0.55, width: 1.0)
  pen.sketch("M-68 44l26 -8l12 -22M-42 36l8 20M60 34l-22 6l-10 -18M38 40l8 22l-8 14")
  pen.sketch("M50 46l12 -4M52 54l16 -5M52 63l22 -7M50 73l27 -9M47 83l32 -10M62 87l19 -6")
}

pub fn name_the_rock(pen: Pen) {
  pen.ink(1.0)
  pen.letter("THE ROCK", xy(-10.0, 72.0), size: 11.0)
}

// The track is graduated in seconds to go, for judging the delay.
pub fn draw_track(pen: Pen, parade: Parade) {
  pen.ink(0.55, width: 1.0)
  pen.dashed([7.0, 6.0], () => pen.line(List.filled_by(61, i => on_track(F64(i) / 60.0))))
  pen.ink(0.85, width: 1.2)
  for seconds in 1..=5 {
    share = share_when_due_in(parade, seconds * 1000)
    pen.line([on_track(share, outward: -5.0), on_track(share, outward: 6.0)])
    pen.letter("{seconds}s", on_track(share, outward: 23.0), size: 13.0)
  }
}

table band_words(light: BandLight) -> Str {
  :no_band  => "NO BAND: JUDGE IT YOURSELF"
  :next_lap => "THE BAND COMES NEXT LAP"
  :unlit(_) => "BLEAT WHEN THE BAND LIGHTS UP"
  :lit(_)   => "ON THE BAND"
}

const band_words_place = xy(0.0, 284.0)

pub fn draw_band(pen: Pen, parade: Parade, backed: Dog, light: BandLight) {
  pen.ink(0.85, width: 1.3)
  if light is :lit(band) {
    draw_lit_band(pen, rungs_of(band, parade, backed))
    pen.placard(band_words(light), band_words_place, 22.0)
    return
  }

  pen.letter(band_words(light), band_words_place, size: 13.0)
  if light is :unlit(band) { draw_unlit_band(pen, rungs_of(band, parade, backed)) }
}

// How far round the track each of the band's rungs is.
fn rungs_of(band: Band, parade: Parade, dog: Dog) -> List<F64> {
  (least, most) = (band.shortest_wait(parade, dog), band.longest_wait(parade, dog))
  gaps = (most - least) / 60
  List.filled_by(gaps + 1, i => share_when_due_in(parade, least + (most - least) * i / gaps))
}

fn draw_unlit_band(pen: Pen, rungs: [F64]) {
  for side in [-7.0, 7.0] { pen.line(rungs.map(share => on_track(share, outward: side))) }

  for share in rungs {
    pen.line([on_track(share, outward: -7.0), on_track(share, outward: 7.0)])
  }
}

// A dog can hide the band itself, so rays burst from it that are too long for any dog to cover.
fn draw_lit_band(pen: Pen, rungs: [F64]) {
  pen.ink(1.0, width: 2.0)
  pen.polygon(
    rungs.map(share => on_track(share, outward: -11.0))
      + rungs.reversed().map(share => on_track(share, outward: 11.0)),
    wash: 1.0,
  )

  pen.ink(1.0, width: 7.0)
  pen.at(
    on_track(rungs[rungs.size / 2]) - xy(0.0, 18.0),
    () => pen.rays(54.0, long: 74.0, short: 66.0),
  )
}

// The dog that's `away` is out herding.
pub fn draw_parade(pen: Pen, parade: Parade, time: Int, away: Dog? = none) {
  var steps = List.filled_by(parade.dogs.size, i => (parade.dogs[i], step_of(parade, i, time)))
  steps.sort_by(((_, step)) => step.place.y)
  for (dog, step) in steps {
    if dog != away { draw_candidate(pen, dog, step, time) }
  }
}

fn draw_candidate(pen: Pen, dog: Dog, step: Step, time: Int) {
  beat = (F64(time) / (if dog == :puppy { 45.0 } else { 80.0 })).sin()
  pen.ink(1.0, width: 1.4)
  pen.at(step.place, scale: step.scale(), facing: step.facing, () => {
    stride = if step.is_standing { 0.0 } else { beat }
    draw_dog(pen, dog, is_solid: step.is_standing, stride: stride, wag: beat)
  })
}

pub fn point_out_your_dog(pen: Pen, parade: Parade, time: Int, backed: Dog) {
  step = step_of(parade, Int(backed), time)
  pen.pointer("YOUR DOG", step.place - xy(0.0, height_of(backed) * step.scale()), makes_room: true)
}

test "a dog is drawn on the rock exactly when it would get the vote" (time: u16) {
  parade = Parade { dogs: [:collie, :puppy, :poodle], turn: 2000 }
  for i, dog in parade.dogs {
    expect step_of(parade, i, time).is_standing == (parade.standing(time) == dog)
  }
}

test "a dog passes the mark for three seconds, three seconds before it takes the rock" {
  parade = Parade { dogs: [:collie, :puppy, :poodle], turn: 2000 }
  expect step_of(parade, 2, 1000).place == on_track(share_when_due_in(parade, 3000))
}

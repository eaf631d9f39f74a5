// The candidates, in side elevation. Each stands on the origin, facing right.
import ../rules/dog { Dog }
import ../vector { Vector, xy }
import ./pen { Pen }

// The paths are SVG's. The tail is drawn from `rump`, so that it can wag.
data Build {
  body: Text,
  details: Text,
  tail: Text,
  rump: Vector,
  eye: Vector,
  legs: [F64; 4],
  leg_length: F64,
  puffs: List<(Vector, F64)> = [],
}

const collie = Build {
  body: "M-27 -36Q-10 -41 10 -39Q15 -48 19 -55L18 -67L26 -58Q31 -59 33 -54L47 -50Q47 -45 41 -45"
    + "L30 -44L30 -36L26 -38L26 -28L22 -31L19 -19Q0 -17 -12 -23Q-18 -16 -26 -19Q-31 -28 -27 -36Z",
  details: "M11 -39l-2 7l4 -1l-1 7l4 -1l1 6M45 -49h1",
  tail: "M0 0Q-11 2 -14 12Q-18 17 -25 13Q-21 26 -11 22Q-5 17 -2 8Z",
  rump: xy(-26.0, -35.0),
  eye: xy(30.0, -52.0),
  legs: [-24.0, -17.0, 9.0, 15.0],
  leg_length: 22.0,
}

const old_dog = Build {
  body: "M-29 -33Q-20 -41 -6 -35Q6 -35 14 -41Q22 -52 33 -46L45 -39Q48 -32 42 -29L40 -20L36 -27"
    + "L33 -19L30 -27L24 -25L21 -12l-5 -4l-5 6l-5 -5l-6 5l-5 -5l-6 5l-5 -5l-6 5l-4 -5l-5 3"
    + "Q-34 -24 -29 -33Z",
  details: "M22 -45Q13 -38 17 -27Q25 -29 26 -42M38 -39a4.5 4.5 0 1 1 0 -.1M29 -40h-3M44 -37h1"
    + "M-20 -29l-1 7M-9 -27l-1 6M2 -28l-1 7",
  tail: "M0 0Q-12 5 -10 23Q-4 18 0 8Z",
  rump: xy(-29.0, -31.0),
  eye: xy(33.5, -39.0),
  legs: [-25.0, -17.0, 8.0, 16.0],
  leg_length: 16.0,
}

const puppy = Build {
  body: "M-15 -21Q-5 -25 4 -23Q0 -42 15 -43Q26 -43 27 -34L33 -32Q34 -23 27 -23q2 9 -3 7l-2 -6"
    + "L14 -20Q14 -9 5 -9L-10 -9Q-19 -12 -15 -21Z",
  details: "M13 -40Q3 -38 6 -26Q14 -27 14 -37M-9 -22q0 8 8 6q3 -3 2 -6M31 -31h1",
  tail: "M0 0Q-6 -4 -5 -16Q-12 -4 -1 5Z",
  rump: xy(-14.0, -21.0),
  eye: xy(21.0, -35.0),
  legs: [-12.0, -6.0, 4.0, 10.0],
  leg_length: 12.0,
}

const dachshund = Build {
  body: "M-38 -22L18 -23Q22 -26 24 -34Q30 -41 37 -35L53 -30Q53 -25 47 -25L35 -24Q33 -8 22 -7"
    + "L-33 -8Q-43 -12 -38 -22Z",
  details: "M29 -35Q21 -30 25 -18Q33 -20 32 -32M51 -29h1",
  tail: "M0 0Q-10 -2 -16 -13Q-13 2 -1 5Z",
  rump: xy(-38.0, -21.0),
  eye: xy(37.0, -31.0),
  legs: [-35.0, -29.0, 18.0, 24.0],
  leg_length: 10.0,
}

const poodle = Build {
  body: "M-18 -37L12 -39L18 -58Q24 -63 28 -59L42 -57Q42 -53 37 -52L26 -50L20 -28L-18 -29Z",
  details: "M40 -56h1",
  tail: "M0 0L-7 -11a5 5 0 1 1 1 -.5Z",
  rump: xy(-21.0, -39.0),
  eye: xy(28.0, -56.0),
  legs: [-20.0, -14.0, 8.0, 14.0],
  leg_length: 27.0,
  puffs: [
    (xy(-17.0, -32.0), 8.0),
    (xy(11.0, -34.0), 12.0),
    (xy(21.0, -66.0), 6.0),
    (xy(16.0, -53.0), 4.5),
  ],
}

table build_of(dog: Dog) -> Build {
  :collie    => collie
  :old_dog   => old_dog
  :puppy     => puppy
  :dachshund => dachshund
  :poodle    => poodle
}

// `stride` swings the legs and `wag` the tail, each from -1 to 1.
pub fn draw_dog(pen: Pen, dog: Dog, is_solid: Bool = false, stride: F64 = 0.0, wag: F64 = 0.0) {
  build = build_of(dog)
  wash = if is_solid { 1.0 } else { 0.0 }
  for i, x in build.legs {
    swing = stride * (if i % 2 == 0 { 0.45 } else { -0.45 })
    pen.at(xy(x, -build.leg_length), tilt: swing, () => {
      pen.shape("M-2.5 0L-1.5 {build.leg_length}h6q0 -3 -3 -3L2.5 0Z", wash: wash)
    })
  }

  pen.at(build.rump, tilt: 0.35 * wag, () => pen.shape(build.tail, wash: wash))
  pen.shape(build.body, wash: wash)
  pen.reversed_if(is_solid, () => {
    for (center, radius) in build.puffs { pen.fleece(center, xy(radius, radius), 8, wash: wash) }
    pen.sketch(build.details)
    pen.arc(build.eye, 0.7)
  })
}

// How far above its feet a dog's head is.
pub fn height_of(dog: Dog) -> F64 { 16.0 - build_of(dog).eye.y }

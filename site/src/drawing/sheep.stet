// One sheep, in side elevation. It's drawn about the middle of its wool, facing right.
import ../rules/voice { Rhythm }
import ../vector { Vector, xy }
import ./pen { Pen, ease }

// `lift` runs from 0 for grazing to 1 for a head that's right up. `stride` swings the legs.
pub data Pose { lift: F64 = 1.0, wash: F64 = 0.0, is_crying: Bool = false, stride: F64 = 0.0 }

const nod = 110.0

// The head is halfway at just the moments when the rules say that it rises and drops.
pub fn head_lift(rhythm: Rhythm, time: Int) -> F64 {
  since = F64(rhythm.since_rising(time)) + 0.5
  (drops, rises) = (F64(rhythm.up_for), F64(rhythm.period))
  ease(since, -nod, nod)
    - ease(since, drops - nod, drops + nod)
    + ease(since, rises - nod, rises + nod)
}

pub fn draw_sheep(pen: Pen, pose: Pose, weight: F64 = 1.2) {
  pen.ink(0.52 + 0.48 * pose.lift, width: weight)
  swing = 4.0 * pose.stride
  pen.sketch("M-10 8l{swing} 12h2M-5 8l{-swing} 12h2M5 8l{swing} 12h2M10 8l{-swing} 12h2")
  if pose.lift < 0.5 { pen.sketch("M25 21l-1 -4M28 21l1 -6M31 21l3 -4") }
  pen.shape("M-15 -5q-9 -2 -7 5q5 2 8 -2", wash: pose.wash)
  pen.fleece(Vector {}, xy(15.0, 10.5), 10, wash: pose.wash)
  pen.reversed_if(pose.wash > 0.6, () => pen.sketch("M-8 -1a3 3 0 1 1 4 3M2 3a2.5 2.5 0 1 0 3 -4"))

  neck = xy(17.0, 6.0).toward(xy(13.0, -13.0), pose.lift)
  tilt = if pose.is_crying { -0.6 } else { 1.15 - 1.2 * pose.lift }
  pen.at(neck, tilt: tilt, () => draw_head(pen, pose))
}

// A raised head is solid white, so that the listeners can be picked out at a glance.
fn draw_head(pen: Pen, pose: Pose) {
  is_up = pose.lift >= 0.5
  wash = if is_up { 1.0 } else { 0.0 }
  mouth = if pose.is_crying { "L6 2L12 6" } else { "Q14 4 10 4.5" }
  face = "M-4 0Q-4 -6 3 -5.5Q9 -4.5 13 -1{mouth}Q3 7 -1 5Q-4 3 -4 0Z"
  pen.shape("M-1 -4Q-7 -9 -12 -5Q-7 0 -2 -1Z", wash: wash)
  pen.reversed_if(pose.wash > 0.6, () => pen.shape(face, wash: wash))
  if is_up { pen.reversed(() => pen.arc(xy(4.0, -1.5), 0.6)) }
}

test "a head is drawn up exactly when the rules say that it's up" (time: u16) {
  rhythm = Rhythm { period: 2600, rises_at: 300, up_for: 950 }
  expect (head_lift(rhythm, time) >= 0.5) == (300 <= time % 2600 < 1250)
}

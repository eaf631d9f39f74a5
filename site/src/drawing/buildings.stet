// The parliament that grows up around the rock, and the buildings that echo in the field.
import math { tau }
import ../rules/poll { Poll }
import ../rules/venue { Venue }
import ../rules/voice { pause }
import ../vector { Vector, polar, xy }
import ./pen { Pen, ease, width_of }
import ./sheet { Sheet }

// Each venue adds a part. Those still to come are dashed, as proposed work is. The origin is the
// top of the rock.
pub fn draw_capitol(pen: Pen, venue: Venue) {
  for stage in Venue.all {
    if Int(stage) <= Int(venue) {
      pen.ink(0.8, width: 1.2)
      pen.sketch(outline(stage) + trim(stage))
    } else {
      pen.ink(0.25, width: 1.0)
      pen.dashed([4.0, 6.0], () => pen.sketch(outline(stage)))
    }
  }

  pen.ink(0.7, width: 0.8)
  pen.sketch("M72 -246l36 -20h20")
  pen.letter(
    if venue == :parliament { "DOME, AS BUILT" } else { "DOME, PROPOSED" },
    xy(192.0, -266.0),
  )
}

fn outline(stage: Venue) -> Text {
  match stage {
    :paddock => "M-270 90H270M-262 66H-196M-262 78H-196M196 66H262M196 78H262"
    :farmyard => column(-104) + column(104) + "M-122 -112h244v-10h-244Z"
    :parish => "M-126 -122L0 -172L126 -122"
    :county => [-172, -138, 138, 172].map(x => column(x)).join("")
      + "M-122 -112h-66v-10h66M122 -112h66v-10h-66"
    :senate => "M-180 -122v-20H-76M180 -122v-20H76M-92 -142v-52M92 -142v-52M-99 -194h198v-8h-198Z"
    :parliament => "M-90 -202A90 76 0 0 1 90 -202M-11 -278v-14h22v14M-14 -292Q0 -306 14 -292Z"
  }
}

fn trim(stage: Venue) -> Text {
  match stage {
    :paddock => [-256, -229, -202, 202, 229, 256].map(x => "M{x - 2} 90v-31l2 -4l2 4v31").join("")
    :farmyard => fluting(-104) + fluting(104)
    :parish => "M-92 -128L0 -164L92 -128ZM8 -143a8 8 0 1 1 0 -.1M0 -148v5h4"
    :county => [-172, -138, 138, 172].map(x => fluting(x)).join("")
    :senate => [-78, -56, -34, 26, 48, 70].map(x => "M{x} -169v-13a4 4 0 0 1 8 0v13Z").join("")
    :parliament =>
      [24, 50, 73].map(x => "M{-x} -202A{x} 76 0 0 1 {x} -202").join("") + "M0 -202v-76M0 -299v-9"
  }
}

fn column(x: Int) -> Text {
  "M{x - 11} 90v-7h22v7M{x - 8} 83l1 -188M{x + 8} 83l-1 -188M{x - 11} -112v7h22v-7"
}

fn fluting(x: Int) -> Text { "M{x - 2} 76v-174M{x + 2} 76v-174" }

pub fn draw_echoes(pen: Pen, sheet: Sheet, poll: Poll) {
  for i, building in poll.election.voices {
    is_closed = poll.election.closed[i]
    match building.kind {
      :barn =>
        pen.at(sheet.place(building.place), () => draw_barn(pen, is_closed, ringing(poll, i)))
      :dome => {
        draw_dome_plan(pen, F64(building.reach), ringing(poll, i))
        point_out_dome(pen, dome_sign(sheet, is_closed, pen.least_text))
      }
      else => continue
    }
  }
}

// Rises to 1 while a building holds a cry, and dies away once it has thrown it back.
fn ringing(poll: Poll, i: Int) -> F64 {
  bleat = poll.flight else return 0.0
  cry = bleat.cries[i] else return 0.0
  (age, held) = (F64(poll.clock - cry.heard_at), F64(pause(poll.election.voices[i].kind)))
  ease(age, 0.0, held) - ease(age, held, held + 700.0)
}

fn draw_barn(pen: Pen, is_closed: Bool, glow: F64) {
  pen.ink(0.85, width: 1.3)
  pen.shape("M-32 24V-8L-22 -28L0 -39L22 -28L32 -8V24Z", wash: 0.06 + 0.6 * glow)
  pen.sketch("M-37 -6L-25 -31L0 -44L25 -31L37 -6M-42 24H42M-5 -26h10v10h-10Z")
  pen.sketch("M-15 24V-4H15V24L-15 -4M-15 24L15 -4")
  if is_closed {
    for tilt in [-0.3, 0.3] {
      pen.at(xy(0.0, 5.0), tilt: tilt, () => pen.shape("M-37 -4h74v8h-74Z", wash: 0.6))
    }
  }

  sign = if is_closed { "CLOSED" } else if glow > 0.3 { "(baa)" } else { "ECHO BARN" }
  pen.letter(sign, xy(0.0, 36.0), size: 10.0)
}

// The radius of the ring at the dome's middle.
const hub = 26.0

// The dome also roofs the flock. What's overhead is shown on a plan by dashed lines.
fn draw_dome_plan(pen: Pen, radius: F64, glow: F64) {
  pen.ink(0.25 + 0.65 * glow, width: 1.0 + glow)
  pen.dashed([9.0, 7.0], () => {
    for ring in [hub, radius, radius + 8.0] { pen.arc(Vector {}, ring) }
    for rib in 0..16 {
      angle = F64(rib) * tau / 16.0
      pen.line([polar(hub, angle), polar(radius, angle)])
    }
  })
}

data Sign { text: Text, size: F64, center: Vector, width: F64 }

// There are usually sheep at the middle, so the sign stands outside the flock, between two barns.
// On a small screen all the lettering is larger, so it moves further from the wool's dimension.
fn dome_sign(sheet: Sheet, is_closed: Bool, least_text: F64) -> Sign {
  text = if is_closed { "DOME CLOSED" } else { "ECHO DOME" }
  size = max(12.0, least_text)
  width = width_of(text, size)
  center = if sheet.is_tall {
    xy(0.0, 323.0 - size / 2.0)
  } else if sheet.has_room_for_detail() {
    xy(286.0 + width / 2.0, 140.0)
  } else {
    xy(286.0 + width / 2.0, -100.0 - 2.0 * size)
  }

  Sign { text, size, center, width }
}

// An arrow runs from the sign, under the sheep, to the middle, which is where the dome hears.
fn point_out_dome(pen: Pen, sign: Sign) {
  tail = sign.center - xy(sign.width / 2.0 + 6.0, 0.0)
  pen.ink(0.7, width: 1.2)
  pen.arc(Vector {}, hub)
  pen.at(Vector {}, tilt: tail.angle(), () => {
    pen.sketch("M{hub} 0H{tail.length()}")
    pen.shape("M{hub} 0l13 -4v8Z", wash: 1.0)
  })

  pen.ink(1.0)
  pen.letter(sign.text, sign.center, size: sign.size)
}

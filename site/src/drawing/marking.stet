// The marks that a recount puts on the wool.
import math { tau }
import ../rules/bleat { Bleat }
import ../rules/cry { you }
import ../rules/election { Election }
import ../rules/mark { Mark, first_sound }
import ../rules/poll { Poll }
import ../rules/voice { Voice }
import ../vector { Vector, polar, xy }
import ./flock { sheep_scale }
import ./pen { Pen }
import ./sheet { Sheet }

// The paths are SVG's, and are within 12 units of the origin. The key draws the same ones.
// `clearing` is the radius of the bare paper that keeps the wool's curls out of the shape.
pub data Symbol { outline: Literal, is_solid: Bool = false, clearing: Int = 14 }

pub table symbol(mark: Mark) -> Symbol {
  :your_dog  => Symbol { outline: "M-11 0a11 11 0 1 0 22 0a11 11 0 1 0 -22 0Z", is_solid: true }
  :rival     => Symbol { outline: "M0 -12L12 10H-12Z" }
  :spoiled   => Symbol { outline: "M-9 -9L9 9M-9 9L9 -9" }
  :grazing   => Symbol { outline: "M-9 -9H9V9H-9Z" }
  :unreached => Symbol { outline: "M-7 0H7", clearing: 8 }
}

// A mark fits inside the wool, unless that would leave it under 14 pixels across. At a scale of 1,
// the marks of the closest sheep touch.
pub fn mark_scale(sheet: Sheet, election: Election) -> F64 {
  min(1.0, max(0.7 * sheep_scale(election), 14.0 / 24.0 / sheet.scale))
}

// A mark is penciled in from the start, and inked when its time comes.
pub fn draw_marks(pen: Pen, sheet: Sheet, poll: Poll, marks: [Mark?]) {
  bleat = poll.flight else return
  voices = poll.election.voices
  scale = mark_scale(sheet, poll.election)
  label_you(pen, voices[..poll.election.venue.sheep].map(sheep => sheet.place(sheep.place)))
  for i, voice in voices {
    mark = marks[i] else continue
    is_inked = inked_at(voices, bleat, i) <= poll.clock
    pen.at(sheet.place(voice.place), scale: scale, () => draw_symbol(pen, symbol(mark), is_inked))
  }
}

// A neighbor's mark may be where YOU usually goes, so it takes whichever side has the most room,
// short of the lettering around the flock.
fn label_you(pen: Pen, flock: [Vector]) {
  spots = List
    .filled_by(16, i => flock[you] + polar(42.0, F64(i) * tau / 16.0))
    .filter(spot => spot.length() < 295.0)
  spot = spots.max_by(spot => room_at(spot, flock)) else panic("you stand in the flock")
  pen.ink(1.0, width: 1.6)
  pen.line([flock[you], flock[you].toward(spot, 0.75)])
  pen.letter("YOU", spot, size: 14.0, weight: 700)
}

// A word needs more room across than it does up and down.
fn room_at(spot: Vector, flock: [Vector]) -> F64 {
  flock.map(sheep => xy(0.7 * (sheep.x - spot.x), sheep.y - spot.y).length()).min()
    else panic("you stand in the flock")
}

fn inked_at(voices: [Voice], bleat: Bleat, sheep: Size) -> Int {
  if bleat.cries[sheep] is some(cry) { return cry.heard_at }

  // An echo may still be on its way to a grazer when the last vote lands.
  end = bleat.last_landing()
  min(first_sound(voices, bleat, sheep) else end, end)
}

fn draw_symbol(pen: Pen, symbol: Symbol, is_inked: Bool) {
  if not is_inked {
    pen.ink(0.5, width: 1.5)
    return pen.sketch(symbol.outline)
  }

  radius = symbol.clearing
  pen.reversed(() => pen.shape("M{radius} 0a{radius} {radius} 0 1 1 0 -.1Z"))
  pen.ink(1.0, width: 3.0)
  pen.shape(symbol.outline, wash: if symbol.is_solid { 1.0 } else { 0.0 })
}

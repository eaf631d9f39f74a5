// The marks that a recount puts on the wool.
import ../rules/bleat { Bleat }
import ../rules/election { Election }
import ../rules/mark { Mark, first_sound }
import ../rules/poll { Poll }
import ../rules/voice { Voice }
import ./flock { sheep_scale }
import ./pen { Pen }
import ./sheet { Sheet }

// The paths are SVG's, and are within 12 units of the origin. The key draws the same ones.
pub data Symbol { outline: Literal, is_solid: Bool }

pub table symbol(mark: Mark) -> Symbol {
  :your_dog  => Symbol { outline: "M-11 0a11 11 0 1 0 22 0a11 11 0 1 0 -22 0Z", is_solid: true }
  :rival     => Symbol { outline: "M0 -12L12 10H-12Z", is_solid: false }
  :spoiled   => Symbol { outline: "M-9 -9L9 9M-9 9L9 -9", is_solid: false }
  :grazing   => Symbol { outline: "M-9 -9H9V9H-9Z", is_solid: false }
  :unreached => Symbol { outline: "M-8 0H8", is_solid: false }
}

// A mark fits inside the wool, unless that would leave it under 11 pixels across. At a scale of 1,
// the marks of the closest sheep touch.
pub fn mark_scale(sheet: Sheet, election: Election) -> F64 {
  min(1.0, max(0.7 * sheep_scale(election), 11.0 / 24.0 / sheet.scale))
}

// A mark is penciled in from the start, and inked when its time comes.
pub fn draw_marks(pen: Pen, sheet: Sheet, poll: Poll, marks: [Mark?]) {
  bleat = poll.flight else return
  voices = poll.election.voices
  scale = mark_scale(sheet, poll.election)
  for i, voice in voices {
    mark = marks[i] else continue
    is_inked = inked_at(voices, bleat, i) <= poll.clock
    pen.at(sheet.place(voice.place), scale: scale, () => draw_symbol(pen, symbol(mark), is_inked))
  }
}

fn inked_at(voices: [Voice], bleat: Bleat, sheep: Size) -> Int {
  if bleat.cries[sheep] is some(cry) { return cry.heard_at }

  // An echo may still be on its way to a grazer when the last vote lands.
  end = bleat.last_landing()
  min(first_sound(voices, bleat, sheep) else end, end)
}

fn draw_symbol(pen: Pen, symbol: Symbol, is_inked: Bool) {
  if not is_inked {
    pen.ink(0.4, width: 1.0)
    return pen.sketch(symbol.outline)
  }

  // Bare paper keeps the wool's curls out of the shape.
  pen.reversed_if(true, () => pen.solid("M-14 0a14 14 0 1 0 28 0a14 14 0 1 0 -28 0Z"))
  pen.ink(1.0, width: 3.0)
  pen.solid(symbol.outline, wash: if symbol.is_solid { 1.0 } else { 0.0 })
}

// Sound, as struck with a compass.
import math { tau }
import ../rules/bleat { Bleat, Vote, votes_for }
import ../rules/cry { arrival, is_in_earshot, you }
import ../rules/ground { ms_per_unit }
import ../rules/poll { Poll }
import ../rules/voice { Voice, pause }
import ../vector { Vector, polar, xy }
import ./pen { Pen, ease }
import ./sheet { Sheet }

// Construction lines show who had the cry from whom. They stay faintly until the next bleat.
pub fn draw_construction(pen: Pen, sheet: Sheet, poll: Poll) {
  voices = poll.election.voices
  if poll.flight is some(bleat) {
    pen.ink(0.55, width: 1.0)
    draw_links(pen, sheet, voices, bleat, poll.clock)
  } else if poll.counted.last() is some(bleat) {
    pen.ink(0.25, width: 1.0)
    draw_links(pen, sheet, voices, bleat, Int.max_value())
  }
}

fn draw_links(pen: Pen, sheet: Sheet, voices: [Voice], bleat: Bleat, time: Int) {
  for i in 1..voices.size {
    cry = bleat.cries[i] else continue
    if cry.heard_at > time { continue }
    pen.line([sheet.place(voices[cry.from].place), sheet.place(voices[i].place)])
  }
}

pub fn draw_sound(pen: Pen, sheet: Sheet, poll: Poll) {
  bleat = poll.flight else return
  voices = poll.election.voices
  for i, voice in voices {
    place = sheet.place(voice.place)
    if bleat.cries[i] is some(cry) {
      draw_ring(pen, place, voice, poll.clock - cry.heard_at - pause(voice.kind))
    } else if has_missed(voices, bleat, voice, poll.clock) {
      pen.ink(0.9)
      pen.letter("munch", place - xy(0.0, 22.0), size: 11.0)
    }
  }

  draw_votes(pen, sheet, voices, bleat, poll.clock)
  draw_score(pen, sheet, poll, bleat)
}

// Whether a neighbor's voice has just got to a sheep that stays silent.
fn has_missed(voices: [Voice], bleat: Bleat, listener: Voice, time: Int) -> Bool {
  voices.size.any_below(i => {
    bleat.cries[i] is some(cry)
      and is_in_earshot(voices[i], listener)
      and 0 <= time - arrival(voices[i], cry.heard_at, listener) < 1000
  })
}

// A ring grows at the speed of sound, as far as the voice can stir a neighbor. Yours and the
// buildings' are bolder, and show the compass's arm.
fn draw_ring(pen: Pen, center: Vector, voice: Voice, age: Int) {
  (radius, reach) = (F64(age) / F64(ms_per_unit), F64(voice.reach))
  if radius <= 0.0 or radius > reach { return }
  strength = 1.0 - 0.85 * ease(radius, reach * 0.5, reach)
  if voice.kind is :sheep(_) {
    pen.ink(0.7 * strength, width: 1.1)
  } else {
    pen.ink(strength, width: 2.2)
    pen.line([center, center + polar(radius, tau * radius / reach)])
    pen.dashed([8.0, 8.0], () => pen.arc(center, radius * 0.85))
  }

  pen.arc(center, radius)
}

// Each vote is a short arc, on its way from its sheep to the rock. The word swells with them.
fn draw_votes(pen: Pen, sheet: Sheet, voices: [Voice], bleat: Bleat, time: Int) {
  target = sheet.rock() - xy(0.0, 30.0)
  var total = Vector {}, weight = 0.0
  for vote in bleat.votes {
    share = progress(bleat, vote, time) else continue
    from = sheet.place(voices[vote.voter].place)
    (gone, angle) = ((target - from).length() * share, (target - from).angle())
    radius = min(gone, 64.0)
    pen.ink(0.35 + 0.55 * share, width: if vote.voter == you { 2.5 } else { 1.4 })
    pen.arc(from + polar(gone - radius, angle), radius, from: angle - 0.65, to: angle + 0.65)

    // Votes join and leave the word gradually, so that it doesn't jump about.
    part = ease(share, 0.0, 0.05) - ease(share, 0.8, 1.0)
    total += from.toward(target, share) * part
    weight += part
  }

  if weight < 0.05 { return }
  word = if weight < 4.0 { "baa" } else { "BAA" + "A".repeat((weight / 10.0).to_int_clamped(0, 5)) }
  size = 9.0 + 7.0 * weight.sqrt()
  pen.ink(weight)
  pen.letter(word, word_place(sheet, total / weight, size), size: size, weight: 700)
}

// The word rides above its votes. Where they go up the sheet, it stops at the foot of the rock.
fn word_place(sheet: Sheet, votes: Vector, size: F64) -> Vector {
  above = votes - xy(0.0, 30.0 + size)
  if not sheet.is_tall { return above }
  xy(above.x, max(above.y, sheet.rock().y + 98.0 * sheet.rock_scale() + size / 2.0))
}

// How much of the way to the rock a vote has gone, if it's in the air.
fn progress(bleat: Bleat, vote: Vote, time: Int) -> F64? {
  cast_at = try bleat.cries[vote.voter]?.heard_at
  if cast_at < time < vote.lands_at {
    F64(time - cast_at) / F64(vote.lands_at - cast_at)
  } else {
    none
  }
}

// A plaque on the rock counts this bleat's votes for whoever is standing there.
fn draw_score(pen: Pen, sheet: Sheet, poll: Poll, bleat: Bleat) {
  standing = poll.election.parade.standing(poll.clock)
  count = votes_for(bleat.landed_by(poll.clock), standing)
  if count == 0 { return }
  sheet.at_rock(pen, () => {
    pen.ink(1.0, width: 1.6)
    pen.shape("M-54 14h108v42h-108Z")
    if standing is none {
      pen.letter("{count} SPOILED", xy(0.0, 36.0), size: 16.0)
    } else {
      pen.letter("+{count}", xy(0.0, 37.0), size: 34.0, weight: 700)
    }
  })
}

// How far a cry could get if nobody grazed. No real bleat gets any further.
import ./cry { Cry, is_in_earshot, really_reached, spread, you }
import ./voice { Voice }

// You are inside, and so is everyone in earshot of a voice that's inside.
pub spec fn is_soundproof(voices: [Voice], inside: [Bool]) -> Bool {
  inside.size == voices.size and voices.size > 0 and inside[you] and every i in 0..voices.size {
    every j in 0..voices.size {
      if inside[i] and is_in_earshot(voices[i], voices[j]) { inside[j] }
    }
  }
}

// For each voice, whether a chain of neighbors joins it to you.
pub fn joined_to_you(voices: [Voice]) -> List<Bool> {
  require voices.size > 0
  claim is_soundproof(voices, result)

  // A sheep of your kind never grazes.
  alert =
    voices.map(voice => Voice { ..voice, kind: if voice.is_sheep() { :you } else { voice.kind } })
  spread(alert, 0).map(cry => cry is not none)
}

// Each cry came from an earlier one in earshot, and so on back to you.
pub proof fn no_cry_gets_out(voices: [Voice], inside: [Bool], cries: [Cry?], start: Int, i: Size) {
  require is_soundproof(voices, inside) and cries.size == voices.size and i < voices.size
  require every j in 1..voices.size { cries[j] is none or really_reached(voices, cries, j) }
  require every j in 0..voices.size {
    if cries[j] is some(cry) { cry.heard_at >= start }
  }

  claim inside[i] or cries[i] is none
  decreases (cries[i]?.heard_at else start) - start

  if i != you and cries[i] is some(cry) { no_cry_gets_out(voices, inside, cries, start, cry.from) }
}

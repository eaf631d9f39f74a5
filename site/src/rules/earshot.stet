// Which buildings are out of earshot of every bleat, and so are closed.
import ./clock { cycle, tick }
import ./cry { Cry, is_in_earshot, really_reached, spread, you }
import ./parade { Parade }
import ./voice { Voice }

// A poll's clock is always within the cycle when you bleat, so these are all the bleats there are.
pub spec fn is_never_reached(voices: [Voice], parade: Parade, i: Int) -> Bool {
  every n in 0..cycle(parade).ceil_div(tick) {
    if spread(voices, n * tick) returns cries { cries[i] is none }
  }
}

pub fn find_closed(voices: [Voice], parade: Parade) -> List<Bool> {
  require voices.size > 0
  claim result.size == voices.size
  claim every i, voice in voices {
    result[i] == (voice.kind is :barn | :dome and is_never_reached(voices, parade, i))
  }

  List.filled_by(voices.size, i => not voices[i].is_sheep() and not can_reach(voices, parade, i))
}

fn can_reach(voices: [Voice], parade: Parade, i: Size) -> Bool {
  require i < voices.size
  claim result == not is_never_reached(voices, parade, i)

  // The page would stall while every bleat was tried, and there's no need across a gap.
  ticks = cycle(parade).ceil_div(tick)
  joined = joined_to_you(voices)
  prove every n in 0..ticks {
    if spread(voices, n * tick) returns cries { joined[i] or cries[i] is none }
  } by {
    if spread(voices, n * tick) returns cries {
      no_cry_gets_out(voices, joined, cries, n * tick, i)
    }
  }

  joined[i] and ticks.any_below(n => spread(voices, n * tick)[i] is not none)
}

// You are inside, and so is everyone in earshot of a voice that's inside.
pub spec fn is_soundproof(voices: [Voice], inside: [Bool]) -> Bool {
  inside.size == voices.size and voices.size > 0 and inside[you] and every i in 0..voices.size {
    every j in 0..voices.size {
      if inside[i] and is_in_earshot(voices[i], voices[j]) { inside[j] }
    }
  }
}

// For each voice, whether a chain of neighbors joins it to you. That's how far a cry could get if
// nobody grazed, and no real bleat gets any further.
fn joined_to_you(voices: [Voice]) -> List<Bool> {
  require voices.size > 0
  claim is_soundproof(voices, result)

  // A sheep of your kind never grazes.
  alert =
    voices.map(voice => Voice { ..voice, kind: if voice.is_sheep() { :you } else { voice.kind } })
  spread(alert, 0).map(cry => cry is not none)
}

// Each cry came from an earlier one in earshot, and so on back to you.
pub proof fn no_cry_gets_out(voices: [Voice], inside: [Bool], cries: [Cry?], start: Int, i: Size) {
  require is_soundproof(voices, inside) and cries.size == voices.size and i < voices.size
  require every j in 1..voices.size { cries[j] is none or really_reached(voices, cries, j) }
  require every j in 0..voices.size {
    if cries[j] is some(cry) { cry.heard_at >= start }
  }

  claim inside[i] or cries[i] is none
  decreases (cries[i]?.heard_at else start) - start

  if i != you and cries[i] is some(cry) { no_cry_gets_out(voices, inside, cries, start, cry.from) }
}

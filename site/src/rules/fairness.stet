// Why every dog can win. Bleats are played out until each dog has a run of ticks that all win it a
// mandate, and an Election can't be made without those.
import ./bleat { Bleat }
import ./clock { cycle, tick }
import ./dog { Dog }
import ./parade { Parade }
import ./verdict { Verdict, judge }
import ./voice { Voice }

// A chance is no use unless a person can hit it, so it has to last this many ticks, or 0.4 s.
pub const grace = 20

// A chance is measured only up to this many ticks, or 1 s, which is as long as the band need be.
const longest_span = 50

// The cue starts a run of ticks within the cycle, on any of which a single bleat wins a mandate.
pub spec fn is_cue(
  voices: [Voice],
  parade: Parade,
  quota: Int,
  dog: Dog,
  cue: Int,
  span: Int,
) -> Bool {
  cue >= 0
    and span >= grace
    and (cue + span) * tick <= cycle(parade)
    and every n in cue..cue + span { outcome(voices, parade, quota, n) == :mandate(dog) }
}

// What a single bleat on tick number `n` would decide.
pub fn outcome(voices: [Voice], parade: Parade, quota: Int, n: Int) -> Verdict {
  judge(Bleat(voices, parade, n * tick).votes, quota)
}

// Each dog's cue and span in the parade's order, or none if some dog hasn't got one.
pub fn find_cues(voices: [Voice], parade: Parade, quota: Int) -> (List<Int>, List<Int>)? {
  require voices.size > 0
  claim if result is some((cues, spans)) {
    cues.size == parade.dogs.size and spans.size == cues.size and every i in 0..cues.size {
      is_cue(voices, parade, quota, parade.dogs[i], cues[i], spans[i])
    }
  }

  var cues = List<Int>(), spans = List<Int>()
  for dog in parade.dogs {
    cue = try find_cue(voices, parade, quota, dog)
    cues.push(cue)
    spans.push(find_span(voices, parade, quota, dog, cue))
  }

  (cues, spans)
}

// Each run is tried from its far end, since a miss there rules out every run that includes it.
fn find_cue(voices: [Voice], parade: Parade, quota: Int, dog: Dog) -> Int? {
  claim if result is some(cue) { is_cue(voices, parade, quota, dog, cue, grace) }

  var first = 0, untried = grace
  while (first + grace) * tick <= cycle(parade) {
    invariant first >= 0 and 0 <= untried <= grace
    invariant every n in first + untried..first + grace {
      outcome(voices, parade, quota, n) == :mandate(dog)
    }

    if untried == 0 { return first }
    if outcome(voices, parade, quota, first + untried - 1) == :mandate(dog) {
      untried -= 1
    } else {
      first += untried
      untried = grace
    }
  }

  none
}

fn find_span(voices: [Voice], parade: Parade, quota: Int, dog: Dog, cue: Int) -> Int {
  proved require is_cue(voices, parade, quota, dog, cue, grace)
  claim is_cue(voices, parade, quota, dog, cue, result)

  var span = grace
  while span < longest_span and (cue + span + 1) * tick <= cycle(parade) {
    if outcome(voices, parade, quota, cue + span) != :mandate(dog) { break }
    span += 1
  }

  span
}

// Why every dog can win. Bleats are played out until each dog has its usual band, on which a first
// bleat wins it a mandate. An Election can't be made without those.
import ./band { Band, shortest_band }
import ./bleat { Bleat }
import ./clock { cycle, tick }
import ./dog { Dog }
import ./parade { Parade }
import ./verdict { Verdict, judge }
import ./voice { Voice }

// A band is measured only up to this many ticks, or 1 s, which is as long as it need be.
const longest_band = 50

// The band is within the cycle and long enough to hit, and a single bleat on any of its ticks wins
// the dog a mandate.
pub spec fn is_winning(voices: [Voice], parade: Parade, quota: Int, dog: Dog, band: Band) -> Bool {
  band.first >= 0
    and band.span >= shortest_band
    and (band.first + band.span) * tick <= cycle(parade)
    and every n in band.first..band.first + band.span {
      outcome(voices, parade, quota, n) == :mandate(dog)
    }
}

// What a single bleat on tick number `n` would decide.
pub fn outcome(voices: [Voice], parade: Parade, quota: Int, n: Int) -> Verdict {
  judge(Bleat(voices, parade, n * tick).votes, quota)
}

// Each dog's usual band in the parade's order, or none if some dog hasn't got one.
pub fn find_usual_bands(voices: [Voice], parade: Parade, quota: Int) -> List<Band>? {
  require voices.size > 0
  claim if result is some(bands) {
    bands.size == parade.dogs.size
      and every i in 0..bands.size { is_winning(voices, parade, quota, parade.dogs[i], bands[i]) }
  }

  var bands = List<Band>()
  for dog in parade.dogs {
    earliest = try find_earliest(voices, parade, quota, dog)
    bands.push(lengthened(voices, parade, quota, dog, earliest))
  }

  bands
}

// Each run is tried from its far end, since a miss there rules out every run that includes it.
fn find_earliest(voices: [Voice], parade: Parade, quota: Int, dog: Dog) -> Band? {
  claim if result is some(band) { is_winning(voices, parade, quota, dog, band) }

  var first = 0, untried = shortest_band
  while (first + shortest_band) * tick <= cycle(parade) {
    invariant first >= 0 and 0 <= untried <= shortest_band
    invariant every n in first + untried..first + shortest_band {
      outcome(voices, parade, quota, n) == :mandate(dog)
    }

    if untried == 0 { return Band { first, span: shortest_band } }
    if outcome(voices, parade, quota, first + untried - 1) == :mandate(dog) {
      untried -= 1
    } else {
      first += untried
      untried = shortest_band
    }
  }

  none
}

fn lengthened(voices: [Voice], parade: Parade, quota: Int, dog: Dog, band: Band) -> Band {
  proved require is_winning(voices, parade, quota, dog, band)
  claim is_winning(voices, parade, quota, dog, result)

  var span = band.span
  while span < longest_band and (band.first + span + 1) * tick <= cycle(parade) {
    if outcome(voices, parade, quota, band.first + span) != :mandate(dog) { break }
    span += 1
  }

  Band { ..band, span }
}

// The flock that goes into an election: where each sheep stands, and when its head is up.
import random
import ./cry { you }
import ./dog { Dog }
import ./formation
import ./venue { Venue, tempo }
import ./voice { Rhythm, Voice }

// Even a loyal sheep may lift its head this late.
const dawdling = 260

// The formation says where the sheep stand. The seed says how late each one's head is.
pub fn draft_flock(venue: Venue, incumbent: Dog?, seed: Int) -> List<Voice> {
  var rng = random.new(seed)
  beat = tempo(venue)
  offset = rng.below(beat.period)
  places = formation.places(incumbent, venue)
  var flock = List<Voice>()
  for i, place in places {
    lag = formation.head_lag(incumbent, venue, places[0], place).to_int_clamped()
    is_rebel = rng.below(100) < beat.rebels
    rises_at = offset + lag + rng.below(if is_rebel { beat.period } else { dawdling })
    rhythm = Rhythm { period: beat.period, rises_at, up_for: beat.up_for }
    flock.push(Voice {
      place: place.to_point(),
      kind: if i == you { :you } else { :sheep(rhythm) },
      reach: venue.earshot,
    })
  }

  flock
}

// The voices of parliament's usual election, as they are at a raised quota.
pub fn redraft_for(quota: Int, incumbent: Dog?, usual: [Voice]) -> List<Voice> {
  usual.map(voice => with_head_up_longer(voice, craning(incumbent, quota)))
}

// Some raised quotas would leave a dog without a chance, unless the heads stayed up this many
// milliseconds longer. A test checks that 0.1 s less won't do, since the page would stall if it
// searched for these.
table craning(incumbent: Dog?, quota: Int) -> Int {
  some(:collie) | 50 or 52 => 100
  some(:collie) | 54       => 300
  some(:collie) | 56 or 58 => 500
  some(:collie) | 60       => 700
  some(:puppy)  | 56 or 58 => 100
  some(:puppy)  | 60       => 200
  some(:poodle) | 52 or 54 => 300
  some(:poodle) | 56       => 400
  some(:poodle) | 58       => 600
  some(:poodle) | 60       => 900
  _             | _        => 0
}

fn with_head_up_longer(voice: Voice, longer: Int) -> Voice {
  :sheep(rhythm) = voice.kind else return voice
  Voice { ..voice, kind: :sheep(Rhythm { ..rhythm, up_for: rhythm.up_for + longer }) }
}

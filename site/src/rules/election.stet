// An election is a flock in formation, its buildings and a parade, in which every dog can win.
import random
import ./bleat { Bleat }
import ./cry { spread, you }
import ./dog { Dog }
import ./earshot { joined_to_you, no_cry_gets_out }
import ./formation
import ./ground { rock, travel_time }
import ./parade { Parade }
import ./venue { Venue, tempo }
import ./verdict { Verdict, judge }
import ./voice { Rhythm, Voice }

// A bleat starts on a tick, which is this many milliseconds, so there are few enough to try.
pub const tick = 20

// A chance is no use unless a person can hit it, so it has to last this many ticks, or 0.4 s.
pub const grace = 20

// A chance is measured only up to this many ticks, or 1 s, which is as long as the band need be.
const longest_span = 50

// The page waits while these are tried, so a venue that needs more should be made easier.
const most_drafts = 4

// Even a loyal sheep may lift its head this late.
const dawdling = 260

// Each dog has a cue, and a span, which is how many ticks from its cue are known to win.
// `closed` says, for each voice, whether it's a closed building.
pub type Election {
  pub readonly venue: Venue,
  pub readonly incumbent: Dog?,
  pub readonly quota: Int,
  pub readonly voices: List<Voice>,
  pub readonly parade: Parade,
  pub readonly cues: List<Int>,
  pub readonly spans: List<Int>,
  pub readonly closed: List<Bool>,
}
  claim @voices.size > 0 and @cues.size == @parade.dogs.size and @spans.size == @cues.size
  claim @parade == @venue.parade()
  // None of the venue's candidates is left off the ballot.
  claim every dog: Dog { @parade.dogs.has(dog) == (Int(dog) < @venue.dogs) }
  // Every candidate can win, with the right timing.
  claim every i in 0..@cues.size {
    is_cue(@voices, @parade, @quota, @parade.dogs[i], @cues[i], @spans[i])
  }
  // A building is closed exactly when no bleat can reach it.
  claim @closed.size == @voices.size
  claim every i, voice in @voices {
    @closed[i] == (voice.kind is :barn | :dome and is_never_reached(@voices, @parade, i))
  }

// A poll's clock is always within the cycle when you bleat, so these are all the bleats there are.
pub spec fn is_never_reached(voices: [Voice], parade: Parade, i: Int) -> Bool {
  every n in 0..cycle(parade).ceil_div(tick) {
    if spread(voices, n * tick) returns cries { cries[i] is none }
  }
}

// The cue starts a run of ticks within the cycle, on any of which a single bleat wins a mandate.
pub spec fn is_cue(
  voices: [Voice],
  parade: Parade,
  quota: Int,
  dog: Dog,
  cue: Int,
  span: Int,
) -> Bool {
  cue >= 0
    and span >= grace
    and (cue + span) * tick <= cycle(parade)
    and every n in cue..cue + span { outcome(voices, parade, quota, n) == :mandate(dog) }
}

// After two laps of the parade, the dogs and the heads are all back where they began.
pub fn cycle(parade: Parade) -> Int {
  // The claims about a missed chance use this as their bound, so it has to be two laps.
  claim result == 2 * parade.turn * parade.dogs.size

  2 * parade.lap()
}

// What a single bleat on tick number `n` would decide.
pub fn outcome(voices: [Voice], parade: Parade, quota: Int, n: Int) -> Verdict {
  judge(Bleat(voices, parade, n * tick).votes, quota)
}

pub fn Election.bleat_at(self, time: Int) -> Bleat { Bleat(@voices, @parade, time / tick * tick) }

pub proof fn every_candidate_can_win(election: Election, place: Size, time: Int) {
  require place < election.parade.dogs.size
  require election.cues[place] * tick <= time < election.cues[place] * tick + 400

  claim judge(election.bleat_at(time).votes, election.quota)
    == :mandate(election.parade.dogs[place])
}

// How long your own voice takes to get to the rock.
pub fn Election.delay(self) -> Int { travel_time(@voices[you].place, rock) }

pub fn Election.delay_in_seconds(self) -> Text { "{(F64(@delay()) / 1000.0).to_fixed(1)}s" }

// The election that this dog's formation makes at this venue. It's the same every time, so the
// tests can make every one that there is.
pub fn Election.new(venue: Venue, incumbent: Dog?) -> Election {
  claim result.venue == venue and result.incumbent == incumbent and result.quota == venue.quota

  (parade, quota) = (venue.parade(), venue.quota)
  for seed in 0..most_drafts {
    voices = draft_flock(venue, incumbent, seed) + venue.buildings()
    (cues, spans) = find_cues(voices, parade, quota) else continue
    closed = find_closed(voices, parade)
    return Election { venue, incumbent, quota, voices, parade, cues, spans, closed }
  }

  panic("no draft gave every dog a chance")
}

// The same election, with one of parliament's raised quotas.
pub fn Election.raised_to(take self, quota: Int) -> Election {
  claim result.quota == quota and result.venue == old @venue and result.incumbent == old @incumbent
  claim if quota == old @quota { result == old self }

  if quota == @quota { return self }
  voices = @voices.map(voice => with_head_up_longer(voice, craning(@incumbent, quota)))
  (cues, spans) = find_cues(voices, @parade, quota) else panic("some dog has no chance")
  closed = find_closed(voices, @parade)
  Election { ..self, quota, voices, cues, spans, closed }
}

// Some raised quotas would leave a dog without a chance, unless the heads stayed up this many
// milliseconds longer. A test checks that 0.1 s less won't do, since the page would stall if it
// searched for these.
table craning(incumbent: Dog?, quota: Int) -> Int {
  some(:collie) | 50 or 52 => 100
  some(:collie) | 54       => 300
  some(:collie) | 56 or 58 => 500
  some(:collie) | 60       => 700
  some(:puppy)  | 56 or 58 => 100
  some(:puppy)  | 60       => 200
  some(:poodle) | 52 or 54 => 300
  some(:poodle) | 56       => 400
  some(:poodle) | 58       => 600
  some(:poodle) | 60       => 900
  _             | _        => 0
}

fn with_head_up_longer(voice: Voice, longer: Int) -> Voice {
  :sheep(rhythm) = voice.kind else return voice
  Voice { ..voice, kind: :sheep(Rhythm { ..rhythm, up_for: rhythm.up_for + longer }) }
}

// The formation says where the sheep stand. The seed says how late each one's head is.
fn draft_flock(venue: Venue, incumbent: Dog?, seed: Int) -> List<Voice> {
  var rng = random.new(seed)
  beat = tempo(venue)
  offset = rng.below(beat.period)
  places = formation.places(incumbent, venue)
  var flock = List<Voice>()
  for i, place in places {
    lag = formation.head_lag(incumbent, venue, places[0], place).to_int_clamped()
    is_rebel = rng.below(100) < beat.rebels
    rises_at = offset + lag + rng.below(if is_rebel { beat.period } else { dawdling })
    rhythm = Rhythm { period: beat.period, rises_at, up_for: beat.up_for }
    flock.push(Voice {
      place: place.to_point(),
      kind: if i == you { :you } else { :sheep(rhythm) },
      reach: venue.earshot,
    })
  }

  flock
}

// Each dog's cue and span in the parade's order, or none if some dog hasn't got one.
fn find_cues(voices: [Voice], parade: Parade, quota: Int) -> (List<Int>, List<Int>)? {
  require voices.size > 0
  claim if result is some((cues, spans)) {
    cues.size == parade.dogs.size and spans.size == cues.size and every i in 0..cues.size {
      is_cue(voices, parade, quota, parade.dogs[i], cues[i], spans[i])
    }
  }

  var cues = List<Int>(), spans = List<Int>()
  for dog in parade.dogs {
    cue = try find_cue(voices, parade, quota, dog)
    cues.push(cue)
    spans.push(find_span(voices, parade, quota, dog, cue))
  }

  (cues, spans)
}

// Each run is tried from its far end, since a miss there rules out every run that includes it.
fn find_cue(voices: [Voice], parade: Parade, quota: Int, dog: Dog) -> Int? {
  claim if result is some(cue) { is_cue(voices, parade, quota, dog, cue, grace) }

  var first = 0, untried = grace
  while (first + grace) * tick <= cycle(parade) {
    invariant first >= 0 and 0 <= untried <= grace
    invariant every n in first + untried..first + grace {
      outcome(voices, parade, quota, n) == :mandate(dog)
    }

    if untried == 0 { return first }
    if outcome(voices, parade, quota, first + untried - 1) == :mandate(dog) {
      untried -= 1
    } else {
      first += untried
      untried = grace
    }
  }

  none
}

fn find_span(voices: [Voice], parade: Parade, quota: Int, dog: Dog, cue: Int) -> Int {
  proved require is_cue(voices, parade, quota, dog, cue, grace)
  claim is_cue(voices, parade, quota, dog, cue, result)

  var span = grace
  while span < longest_span and (cue + span + 1) * tick <= cycle(parade) {
    if outcome(voices, parade, quota, cue + span) != :mandate(dog) { break }
    span += 1
  }

  span
}

fn find_closed(voices: [Voice], parade: Parade) -> List<Bool> {
  require voices.size > 0
  claim result.size == voices.size
  claim every i, voice in voices {
    result[i] == (voice.kind is :barn | :dome and is_never_reached(voices, parade, i))
  }

  List.filled_by(voices.size, i => not voices[i].is_sheep() and not can_reach(voices, parade, i))
}

fn can_reach(voices: [Voice], parade: Parade, i: Size) -> Bool {
  require i < voices.size
  claim result == not is_never_reached(voices, parade, i)

  // The page would stall while every bleat was tried, and there's no need across a gap.
  ticks = cycle(parade).ceil_div(tick)
  joined = joined_to_you(voices)
  prove every n in 0..ticks {
    if spread(voices, n * tick) returns cries { joined[i] or cries[i] is none }
  } by {
    if spread(voices, n * tick) returns cries {
      no_cry_gets_out(voices, joined, cries, n * tick, i)
    }
  }

  joined[i] and ticks.any_below(n => spread(voices, n * tick)[i] is not none)
}

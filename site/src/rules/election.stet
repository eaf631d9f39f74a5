// An election is a flock in formation, its buildings and a parade, in which every dog can win.
import ./band { Band }
import ./bleat { Bleat }
import ./clock { tick }
import ./cry { you }
import ./dog { Dog }
import ./drafting { draft_flock, redraft_for }
import ./earshot { find_closed, is_never_reached }
import ./fairness { find_usual_bands, is_winning }
import ./ground { rock, travel_time }
import ./parade { Parade }
import ./venue { Venue }
import ./verdict { judge }
import ./voice { Voice }

// The page waits while these are tried, so a venue that needs more should be made easier.
const most_drafts = 4

// `usual_bands` has one for each dog of the parade. `closed` says, for each voice, whether it's a
// closed building.
pub type Election {
  pub readonly venue: Venue,
  pub readonly incumbent: Dog?,
  pub readonly quota: Int,
  pub readonly voices: List<Voice>,
  pub readonly parade: Parade,
  usual_bands: List<Band>,
  pub readonly closed: List<Bool>,
}
  claim @voices.size > 0 and @usual_bands.size == @parade.dogs.size
  claim @parade == @venue.parade()
  // None of the venue's candidates is left off the ballot.
  claim every dog: Dog { @parade.dogs.has(dog) == (Int(dog) < @venue.dogs) }
  // Every candidate can win, with the right timing.
  claim every i in 0..@usual_bands.size {
    is_winning(@voices, @parade, @quota, @parade.dogs[i], @usual_bands[i])
  }
  // A building is closed exactly when no bleat can reach it.
  claim @closed.size == @voices.size
  claim every i, voice in @voices {
    @closed[i] == (voice.kind is :barn | :dome and is_never_reached(@voices, @parade, i))
  }

pub fn Election.bleat_at(self, time: Int) -> Bleat { Bleat(@voices, @parade, time / tick * tick) }

// The dog's band until a bleat is finished.
pub fn Election.usual_band(self, dog: Dog) -> Band {
  require @parade.dogs.has(dog)

  @usual_bands[Int(dog)]
}

pub proof fn every_candidate_can_win(election: Election, dog: Dog, time: Int) {
  require election.parade.dogs.has(dog)
  require 0 <= time - election.usual_band(dog).first * tick < 400

  claim judge(election.bleat_at(time).votes, election.quota) == :mandate(dog)
}

// How long your own voice takes to get to the rock.
pub fn Election.delay(self) -> Int { travel_time(@voices[you].place, rock) }

// The election that this dog's formation makes at this venue. It's the same every time, so the
// tests can make every one that there is.
pub fn Election.new(venue: Venue, incumbent: Dog?) -> Election {
  claim result.venue == venue and result.incumbent == incumbent and result.quota == venue.quota

  for seed in 0..most_drafts {
    voices = draft_flock(venue, incumbent, seed) + venue.buildings()
    if certify(venue, incumbent, venue.quota, voices) is some(election) { return election }
  }

  panic("no draft gave every dog a chance")
}

// The same election, with one of parliament's raised quotas.
pub fn Election.raised_to(take self, quota: Int) -> Election {
  claim result.quota == quota and result.venue == old @venue and result.incumbent == old @incumbent
  claim if quota == old @quota { result == old self }

  if quota == @quota { return self }
  certify(@venue, @incumbent, quota, redraft_for(quota, @incumbent, @voices))
    else panic("some dog has no chance")
}

// Every election is made here. It's none if these voices leave some dog without a chance.
fn certify(venue: Venue, incumbent: Dog?, quota: Int, take voices: List<Voice>) -> Election? {
  parade = venue.parade()
  usual_bands = try find_usual_bands(voices, parade, quota)
  closed = find_closed(voices, parade)
  Election { venue, incumbent, quota, voices, parade, usual_bands, closed }
}

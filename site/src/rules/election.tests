import ./bleat { votes_for }
import ./clock { cycle }
import ./formation
import ./model { slow_votes }
import ./venue { tempo }

// Every formation at every venue, and at each of the quotas that parliament's can be raised to.
pub fn each_election() -> Election {
  election = Election(Venue.all[each(0..Venue.all.size)], Dog.all.get(each(0..=Dog.all.size)))
  if election.venue != :parliament { return election }
  election.raised_to(each(48, 50, 52, 54, 56, 58, 60))
}

// The first moment of a dog's usual band.
pub fn band_start(election: Election, dog: Dog) -> Int { election.usual_band(dog).first * tick }

fn wins(election: Election, dog: Dog, time: Int) -> Bool {
  votes_for(election.bleat_at(time).votes, dog) >= election.quota
}

test "all 72 elections can be drafted, and are worth playing" {
  election = each_election()
  venue = election.venue
  expect election.voices.count(voice => voice.is_sheep()) == venue.sheep
  expect election.voices.find_last_where(voice => voice.kind == :you) == 0
  expect election.parade.dogs.size == venue.dogs

  // The flock stands as the winner herded it, and each cry carries as far as your dotted circle.
  for i, place in formation.places(election.incumbent, venue) {
    expect election.voices[i].place == place.to_point()
      and election.voices[i].reach == venue.earshot
  }

  for dog in election.parade.dogs {
    // A bleat at any time in the first 0.4 s of its band wins.
    for late in 0..400 by 19 { expect wins(election, dog, band_start(election, dog) + late) }

    // A bleat at any old time usually doesn't.
    tries = List.filled_by(cycle(election.parade) / 700, n => n * 700)
    expect 2 * tries.count(time => wins(election, dog, time)) < tries.size
  }

  // The buildings are near enough to take part.
  echoes = election.parade.dogs.flat_map(dog => {
    election.bleat_at(band_start(election, dog)).cries[venue.sheep..].list()
  })

  expect venue == :paddock or echoes.any(cry => cry is not none)
}

test "in all 72 elections, winning and mistimed bleats cast the plain model's votes" {
  set_time_limit(2m)
  election = each_election()
  for dog in election.parade.dogs {
    for time in [band_start(election, dog), band_start(election, dog) + 1200] {
      expect election.bleat_at(time).votes == slow_votes(election.voices, election.parade, time)
    }
  }
}

test "the heads repeat with the cycle, so nothing jumps when the clock wraps" (venue: Venue) {
  expect cycle(venue.parade()) % tempo(venue).period == 0
}

test "a quota is more than half of the flock" (venue: Venue) {
  expect 2 * venue.quota > venue.sheep
}

// Every vote of every bleat that can be made at a venue, in all six formations, as one number.
fn fingerprint(venue: Venue) -> Int {
  var mixed = 0
  for place in 0..=Dog.all.size {
    election = Election(venue, Dog.all.get(place))
    for time in 0..cycle(election.parade) by tick {
      for vote in election.bleat_at(time).votes {
        for part in [time, vote.voter, vote.lands_at, vote.dog.map(dog => Int(dog)) else 9] {
          mixed = (mixed * 1_000_003 + part) % 1_000_000_007
        }
      }
    }
  }

  mixed
}

// Players learn the timings, so these figures should change only when a ticket changes an election.
test "in all 36 elections, a bleat at any moment gets the votes that it always has" {
  set_time_limit(5m)
  (venue, expected) = each(
    (Venue.paddock, 27_885_419),
    (Venue.farmyard, 503_976_214),
    (Venue.parish, 332_555_174),
    (Venue.county, 458_049_903),
    (Venue.senate, 856_610_738),
    (Venue.parliament, 102_808_716),
  )
  expect fingerprint(venue) == expected
}

import ./bleat { votes_for }
import ./model { slow_votes }
import ./voice { Kind, in_a_row }

// Every formation at every venue, and at each of the quotas that parliament's can be raised to.
pub fn each_election() -> Election {
  election = Election(Venue.all[each(0..Venue.all.size)], Dog.all.get(each(0..=Dog.all.size)))
  if election.venue != :parliament { return election }
  election.raised_to(each(48, 50, 52, 54, 56, 58, 60))
}

fn wins(election: Election, dog: Dog, time: Int) -> Bool {
  votes_for(election.bleat_at(time).votes, dog) >= election.quota
}

test "all 72 elections can be drafted, and are worth playing" {
  election = each_election()
  venue = election.venue
  expect election.voices.count(voice => voice.is_sheep()) == venue.sheep
  expect election.voices.find_last_where(voice => voice.kind == :you) == 0
  expect election.parade.dogs.size == venue.dogs

  // The flock stands as the winner herded it, and each cry carries as far as your dotted circle.
  for i, place in formation.places(election.incumbent, venue) {
    expect election.voices[i].place == place.to_point()
      and election.voices[i].reach == venue.earshot
  }

  for i, dog in election.parade.dogs {
    // A bleat at any time in the 0.4 s after the cue wins.
    for late in 0..400 by 19 { expect wins(election, dog, election.cues[i] * tick + late) }

    // A bleat at any old time usually doesn't.
    tries = List.filled_by(cycle(election.parade) / 700, n => n * 700)
    expect 2 * tries.count(time => wins(election, dog, time)) < tries.size
  }

  // The buildings are near enough to take part.
  echoes = election.cues.flat_map(cue => election.bleat_at(cue * tick).cries[venue.sheep..].list())
  expect venue == :paddock or echoes.any(cry => cry is not none)
}

test "in all 72 elections, winning and mistimed bleats cast the plain model's votes" {
  set_time_limit(2m)
  election = each_election()
  for cue in election.cues {
    for time in [cue * tick, cue * tick + 1200] {
      expect election.bleat_at(time).votes == slow_votes(election.voices, election.parade, time)
    }
  }
}

test "in all 72 elections, the closed buildings are those that no bleat reaches" {
  set_time_limit(2m)
  election = each_election()
  bleats = List.filled_by(cycle(election.parade) / tick, n => election.bleat_at(n * tick))
  var sites = List<(Int, Int)>()
  for i, voice in election.voices {
    is_building = i >= election.venue.sheep
    expect election.closed[i] == (is_building and bleats.all(bleat => bleat.cries[i] is none))
    if election.closed[i] { sites.push((voice.place.x, voice.place.y)) }
  }

  match (election.venue, election.incumbent) {
    (:parliament, some(:old_dog)) => expect sites == [(245, -235), (245, 235), (0, 0)]
    (:senate, some(:old_dog)) => expect sites == [(-245, 235)]
    else => expect sites.is_empty()
  }
}

fn with_heads_up_for(up_for: Int, voices: [Voice]) -> List<Voice> {
  voices.map(voice => {
    :sheep(rhythm) = voice.kind else return voice
    Voice { ..voice, kind: :sheep(Rhythm { ..rhythm, up_for }) }
  })
}

// Whether every dog gets this many votes from a bleat on each of 20 ticks in a row.
fn is_fair(voices: [Voice], parade: Parade, quota: Int) -> Bool {
  bleats = List.filled_by(cycle(parade) / tick, n => Bleat(voices, parade, n * tick))
  parade.dogs.all(dog => {
    (bleats.size - 19).any_below(n => {
      bleats[n..n + 20].all(bleat => votes_for(bleat.votes, dog) >= quota)
    })
  })
}

// Parliament's heads are usually up for 1.1 s. These are for the quotas from 50 to 60.
test "a raised quota keeps the same flock, whose heads stay up only as much longer as some dog needs" {
  set_time_limit(2m)
  (incumbent, times) = each(
    (Dog.collie, [1200, 1200, 1400, 1600, 1600, 1800]),
    (Dog.old_dog, [1100, 1100, 1100, 1100, 1100, 1100]),
    (Dog.puppy, [1100, 1100, 1100, 1200, 1200, 1300]),
    (Dog.dachshund, [1100, 1100, 1100, 1100, 1100, 1100]),
    (Dog.poodle, [1100, 1400, 1400, 1500, 1700, 2000]),
  )
  usual = Election(:parliament, incumbent)
  for i, up_for in times {
    raised = usual.raised_to(50 + 2 * i)
    expect raised.quota == 50 + 2 * i and raised.voices == with_heads_up_for(up_for, usual.voices)
    expect is_fair(raised.voices, raised.parade, raised.quota)
    if up_for > 1100 {
      expect not is_fair(with_heads_up_for(up_for - 100, usual.voices), usual.parade, raised.quota)
    }
  }
}

fn closed_in_a_row(kinds: [Kind]) -> List<Bool> {
  find_closed(in_a_row(kinds), Venue.paddock.parade())
}

// Its head is up for one tick of the paddock's cycle.
fn glancing_at(time: Int) -> Kind {
  :sheep(Rhythm { period: 18_000, rises_at: time, up_for: tick })
}

test "a barn in earshot is closed if the heads never let a cry through, and open if once they do" {
  start = each(0, 17_980)
  (lag, is_closed) = each((400, false), (420, true))
  expect closed_in_a_row([:you, glancing_at(start + 400), glancing_at(start + 400 + lag), :barn])
    == [false, false, false, is_closed]
}

test "a building that only another's echo reaches is open" {
  expect closed_in_a_row([:you, :dome, :barn]) == [false, false, false]
}

test "the heads repeat with the cycle, so nothing jumps when the clock wraps" (venue: Venue) {
  expect cycle(venue.parade()) % tempo(venue).period == 0
}

test "a quota is more than half of the flock" (venue: Venue) {
  expect 2 * venue.quota > venue.sheep
}

// Every vote of every bleat that can be made at a venue, in all six formations, as one number.
fn fingerprint(venue: Venue) -> Int {
  var mixed = 0
  for place in 0..=Dog.all.size {
    election = Election(venue, Dog.all.get(place))
    for time in 0..cycle(election.parade) by tick {
      for vote in election.bleat_at(time).votes {
        for part in [time, vote.voter, vote.lands_at, vote.dog.map(dog => Int(dog)) else 9] {
          mixed = (mixed * 1_000_003 + part) % 1_000_000_007
        }
      }
    }
  }

  mixed
}

// Players learn the timings, so these figures should change only when a ticket changes an election.
test "in all 36 elections, a bleat at any moment gets the votes that it always has" {
  set_time_limit(5m)
  (venue, expected) = each(
    (Venue.paddock, 27_885_419),
    (Venue.farmyard, 503_976_214),
    (Venue.parish, 332_555_174),
    (Venue.county, 458_049_903),
    (Venue.senate, 856_610_738),
    (Venue.parliament, 102_808_716),
  )
  expect fingerprint(venue) == expected
}

import ./model { slow_votes }
import ./venue { Venue }

// Tries every run of the usual ticks, the longest first and then the earliest.
fn slow_band(election: Election, earlier: [Int], dog: Dog) -> Band? {
  usual = election.usual_band(dog)
  before = earlier.flat_map(time => slow_votes(election.voices, election.parade, time))
  wins = List.filled_by(usual.span, i => {
    votes = before + slow_votes(election.voices, election.parade, (usual.first + i) * 20)
    tallies = Dog.all.map(other => votes.count(vote => vote.dog == other))
    yours = tallies[Int(dog)]
    yours >= election.quota and tallies.count(tally => tally >= yours) == 1
  })

  for span in reverse 20..=usual.span {
    for from in 0..=usual.span - span {
      if wins[from..from + span].all(it => it) { return Band { first: usual.first + from, span } }
    }
  }

  none
}

test "after one bleat or two, each dog's band is the plain model's" {
  set_time_limit(3m)
  (venue, incumbent, earlier) = each<(Venue, Dog, List<Int>)>(
    (Venue.paddock, Dog.collie, [0]),
    (Venue.paddock, Dog.puppy, [3400, 9000]),
    (Venue.farmyard, Dog.puppy, [2000]),
    (Venue.farmyard, Dog.collie, [7000, 1000]),
    (Venue.parish, Dog.dachshund, [5000]),
  )
  election = Election(venue, incumbent)
  counted = earlier.map(time => election.bleat_at(time))
  for dog in election.parade.dogs {
    expect find_band(election, counted, dog) == slow_band(election, earlier, dog)
  }
}

import ./bleat { votes_for }
import ./career { carrying }
import ./election { Election, band_start, each_election }
import ./shrinking { find_band }
import ./venue { Venue }
import ./verdict { judge }

test "in every election, each dog can be elected by following the band, or the prompt" {
  set_time_limit(2m)
  election = each_election()
  parade = election.parade
  for i, dog in parade.dogs {
    band = find_band(election, [], dog) else panic("a first bleat always has a band")
    (least, most) = (band.shortest_wait(parade, dog), band.longest_wait(parade, dog))
    var winning_ticks = 0
    for time in 0..cycle(parade) by tick {
      if not band.is_on_this_lap(parade, dog, time) { continue }

      // The band is all on the track, and not where a dog is jumping or standing.
      expect 400 <= least and most <= parade.lap() - parade.turn
      if not (least < parade.lap() - parade.since_turn(i, time) <= most) { continue }
      expect judge(election.bleat_at(time).votes, election.quota) == :mandate(dog)
      winning_ticks += 1
    }

    expect winning_ticks * tick >= 400

    var poll = Poll(election)
    poll.advance(band_start(election, dog))
    expect parade.dogs.filter(other => is_the_moment(poll, other)) == [dog]
  }
}

test "the prompt stays dark when there's a losing gap within a person's reaction time" {
  poll = Poll(Election(:paddock, Dog.puppy))
  wins = [3840, 4080, 4140].map(time => {
    poll.after(time).after_bleat().after(20_000).verdict() == Verdict.mandate(:puppy)
  })

  expect wins == [true, false, true]
  expect [3719, 3720, 3840].map(time => is_the_moment(poll.after(time), :puppy))
    == [true, false, false]
}

test "in all 72 elections, the prompt lights just where the next 0.3 s all win" {
  set_time_limit(10m)
  election = each_election()
  ticks = cycle(election.parade) / tick
  verdicts =
    List.filled_by(ticks + 16, n => judge(election.bleat_at(n * tick).votes, election.quota))
  var poll = Poll(election)
  for n in 0..ticks {
    // Where no dog wins, the candidates take turns to be asked about.
    dog = if verdicts[n] is :mandate(winner) { winner } else { Dog.all[n % election.venue.dogs] }
    expect is_the_moment(poll, dog) == verdicts[n..n + 16].all(verdict => verdict == :mandate(dog))
    poll.advance(tick)
  }
}

test "the prompt allows for the votes that are already in" {
  fresh = Poll(Election(:paddock, none))

  // This bleat straddles a changeover and settles nothing. The clock then goes round to 0.
  split = fresh.after(13_800).after_bleat().after(22_200)
  var extra_chances = 0
  for time in 0..18_000 by tick {
    poll = split.after(time)
    for dog in Dog.all.filter(dog => is_the_moment(poll, dog)) {
      expect poll.after(time % 301).after_bleat().after(20_000).verdict() == Verdict.mandate(dog)
      if not is_the_moment(fresh.after(time), dog) { extra_chances += 1 }
    }
  }

  expect extra_chances > 0
}

test "help fades as you rise, and comes back after setbacks" {
  helps = [(0, 0), (1, 0), (2, 0), (3, 0), (3, 1), (3, 2)].map(((carried, setbacks)) => {
    help_for(Career { ..carrying(carried, dog: Dog.puppy), setbacks })
  })

  expect helps == [:prompt, :band, :band, :unaided, :band, :prompt]
}

test "help still comes back, and goes again, once parliament is carried" {
  var career = carrying(6, dog: Dog.puppy)
  var helps = List<Help>()
  for verdict in [Verdict.hung, :mandate(:puppy), :mandate(:collie)] {
    career.record(verdict, :collie, 3)
    helps.push(help_for(career))
  }

  expect helps == [:band, :prompt, :unaided] and career.total_breaths() == 6
}

fn backing(dog: Dog, venue: Venue, incumbent: Dog) -> Sitting {
  var sitting = Sitting(Career { ..carrying(Int(venue), dog: dog), incumbent })
  sitting.back(dog)
  sitting
}

fn is_on_the_band(sitting: Sitting) -> Bool { band_light(sitting, true) is :lit(_) }

// At each of these times, most of your neighbors have just looked up.
test "the band doesn't ask for a bleat that loses, or that elects a rival" {
  (venue, incumbent, time, result) = each<(Venue, Dog, Int, Verdict?)>(
    (Venue.senate, Dog.puppy, 10_000, some(Verdict.mandate(:collie))),
    (Venue.farmyard, Dog.old_dog, 9400, none),
  )
  var sitting = backing(:old_dog, venue, incumbent)
  sitting.advance(time)
  expect sitting.poll.after_bleat().after(20_000).verdict() == result
  expect not is_on_the_band(sitting)
}

test "once the old dog has 12 votes, the puppy's band leaves out a moment that elects the old dog" {
  var sitting = backing(:puppy, :paddock, :collie)
  sitting.bleat()
  sitting.advance(20_600)
  expect votes_for(sitting.poll.votes(), Dog.old_dog) == 12
  expect sitting.poll.after_bleat().after(20_000).verdict() == Verdict.mandate(:old_dog)
  expect not is_on_the_band(sitting)

  // The usual band is from 20.5 s until 21.5 s.
  for time in 20_600..22_000 by 10 {
    expect is_on_the_band(sitting) == (20_640 <= time < 21_500)
    sitting.advance(10)
  }
}

test "a chance of 0.12 s has no band on either lap, but still wins, and the next poll has a band" {
  var sitting = backing(:old_dog, :farmyard, :puppy)
  sitting.advance(2000)
  sitting.bleat()
  expect band_light(sitting, true) == :next_lap
  for wait in [7200, 6800] {
    sitting.advance(wait)
    expect band_light(sitting, true) == :no_band
  }

  expect votes_for(sitting.poll.votes(), Dog.puppy) == 15
  sitting.bleat()
  sitting.advance(20_000)
  expect sitting.poll.verdict() == Verdict.mandate(:old_dog)
  sitting.hand_over()
  expect sitting.band is not none
    and sitting.band == find_band(sitting.poll.election, [], sitting.backed)
}

test "in the poodle's flower at 60, the collie's band is lit from 7.64 s until 8.46 s, and only then" {
  career = Career { ..carrying(6), incumbent: Dog.poodle, setbacks: 1, further_terms: 6 }
  expect help_for(career) == :band
  var sitting = Sitting(career)
  sitting.back(:collie)
  for time in 0..cycle(sitting.poll.election.parade) by 10 {
    expect is_on_the_band(sitting) == (7640 <= time < 8460)
    sitting.advance(10)
  }
}

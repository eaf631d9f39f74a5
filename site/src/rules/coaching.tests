import ./career { Mandate }
import ./election { cycle, tick }
import ./venue { Venue }

test "in every election, each dog can be elected by following the marker, or the prompt" {
  set_time_limit(2m)
  election = Election(Venue.all[each(0..Venue.all.size)], Dog.all.get(each(0..=Dog.all.size)))
  parade = election.parade
  for i, dog in parade.dogs {
    (least, most) = marked_stretch(election, dog)
    expect most <= parade.lap() - parade.turn
    var winning_ticks = 0
    for time in 0..cycle(parade) by tick {
      if not (least <= parade.lap() - parade.since_turn(i, time) <= most) { continue }
      verdict = judge(election.bleat_at(time).votes, election.venue.quota)
      if verdict == :mandate(dog) { winning_ticks += 1 }
    }

    expect winning_ticks * tick >= 400

    var poll = Poll(election)
    poll.advance(election.cues[i] * tick)
    expect parade.dogs.filter(other => is_the_moment(poll, other)) == [dog]
  }
}

test "help fades as you rise, and comes back after setbacks" {
  helps = [(0, 0), (1, 0), (2, 0), (3, 0), (3, 1), (3, 2)].map(((carried, setbacks)) => {
    help_for(Career {
      mandates: List.filled(carried, Mandate { dog: :puppy, breaths: 1 }),
      setbacks,
    })
  })

  expect helps == [:prompt, :marker, :marker, :unaided, :marker, :prompt]
}

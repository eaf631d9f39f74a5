import ./rules/election { Election }

// The noises that follow your own baa, until the bleat is finished.
fn heard_after(election: Election, start: Size, frame: Size = 16) -> List<Noise> {
  var poll = Poll(election).after(start).after_bleat(), heard = List<Noise>()
  while poll.flight is not none {
    heard += coming(poll, frame)
    poll.advance(frame)
  }

  heard
}

test "every sheep and every vote is heard once, at any frame rate" {
  heard = heard_after(Election(:paddock, none), 6400, frame: each(7, 16, 250))
  expect heard.count(noise => noise is :baa(_)) == 25
  expect heard.count(noise => noise is :vote(_)) == 26 and heard.has(:vote(26))
  expect heard.size == 51
}

test "a spoiled vote has its own noise, and the paddock has no echo" {
  heard = heard_after(Election(:paddock, none), 7500)
  expect heard.count(noise => noise is :baa(_)) == 4
  expect heard.filter(noise => noise is :vote(_)) == [:vote(1), :vote(2)]
  expect heard.count(noise => noise == :spoiled) == 3 and heard.size == 9
}

test "the farmyard's barn echoes just once" {
  expect heard_after(Election(:farmyard, Dog.puppy), 16_000).count(noise => noise == :echo) == 1
}

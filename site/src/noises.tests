import ./rules/election { Election }

test "every sheep and every vote is heard once, at any frame rate" {
  frame = each(7, 16, 250)
  var poll = Poll(Election(:paddock, none)), heard = List<Noise>()
  poll.advance(6400)
  poll.bleat()
  while poll.flight is not none {
    heard += coming(poll, frame)
    poll.advance(frame)
  }

  expect heard.count(noise => noise is :baa(_)) == 25
  expect heard.count(noise => noise is :vote(_)) == 26 and heard.has(:vote(26))
  expect heard.size == 51
}

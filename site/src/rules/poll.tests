import ./dog { Dog }
import ./election { tick }

test "every dog can win with one breath, however long you've waited" {
  var poll = Poll(Election(:parish, Dog.puppy))
  place = each(0..4)
  poll.advance(each(0, 7) * cycle(poll.election.parade) + poll.election.cues[place] * tick)
  poll.bleat()
  expect poll.votes().is_empty() and poll.verdict() is none
  poll.advance(20_000)
  expect poll.verdict() == Verdict.mandate(Dog.all[place])
  expect poll.breaths_spent() == 1 and not poll.can_bleat()
}

test "three bleats that nobody takes up are three votes, and close the poll" {
  var poll = Poll(Election(:paddock, none))
  for _ in 0..3 {
    expect poll.verdict() is none
    while poll.election.bleat_at(poll.clock).votes.size > 1 { poll.advance(100) }
    poll.bleat()
    poll.bleat()
    poll.advance(5000)
  }

  expect poll.votes().size == 3
  expect poll.verdict() is some(:caretaker(_) | :hung)
}

test "a vote that has been counted stays counted" (waits: [u8; 30]) {
  var poll = Poll(Election(:paddock, none))
  for wait in waits {
    before = poll.votes()
    if wait % 3 == 0 { poll.bleat() }
    poll.advance(Int(wait) * 10)
    after = poll.votes()
    expect before.all(vote => after.has(vote))
    expect after.size <= 26 * poll.breaths_spent()
  }
}

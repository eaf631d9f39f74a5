import ./election { band_start, each_election }
import ./model { slow_votes }

test "in all 72 elections, every dog can win with one breath, however long you've waited" {
  set_time_limit(2m)
  election = each_election()
  for dog in election.parade.dogs {
    for (cycles, frame) in [(0, 16), (1, 16), (2, 250), (7, 1_000_000)] {
      time = cycles * cycle(election.parade) + band_start(election, dog)
      var poll = Poll(election)
      for gone in 0..time by frame { poll.advance(min(frame, time - gone)) }
      poll.bleat()
      expect poll.votes().is_empty() and poll.verdict() is none
      poll.advance(20_000)
      expect poll.verdict() == Verdict.mandate(dog)
      expect poll.breaths_spent() == 1 and not poll.can_bleat()

      // The heads and the dogs are where they'd be if the clock hadn't gone round.
      expect choices(poll.votes()) == choices(election.bleat_at(time).votes)
    }
  }
}

fn choices(votes: [Vote]) -> List<(Size, Dog?)> { votes.map(vote => (vote.voter, vote.dog)) }

test "three bleats that nobody takes up are three votes, and close the poll" {
  var poll = Poll(Election(:paddock, none))
  for _ in 0..3 {
    expect poll.verdict() is none
    while poll.election.bleat_at(poll.clock).votes.size > 1 { poll.advance(100) }
    poll.bleat()
    poll.bleat()
    poll.advance(5000)
  }

  expect poll.votes().size == 3
  expect poll.verdict() is some(:caretaker(_) | :hung)
}

test "a vote that has been counted stays counted" (waits: [u8; 30]) {
  var poll = Poll(Election(:paddock, none))
  for wait in waits {
    before = poll.votes()
    if wait % 3 == 0 { poll.bleat() }
    poll.advance(Int(wait) * 10)
    after = poll.votes()
    expect before.all(vote => after.has(vote))
    expect after.size <= 26 * poll.breaths_spent()
  }
}

test "a mandate waits for the last vote, though the quota was reached before it" {
  var poll = Poll(Election(:paddock, none))
  poll.advance(6400)
  poll.bleat()
  last = poll.flight?.votes.map(vote => vote.lands_at).max() else panic("nobody voted")
  poll.advance(last - 1 - poll.clock)
  expect poll.votes().size == 25 and poll.verdict() is none
  poll.advance(400)
  expect poll.votes().size == 26 and poll.verdict() is none
  poll.advance(1)
  expect poll.votes().size == 26 and poll.verdict() == Verdict.mandate(:collie)
}

// The paddock's quota is 14.
fn plain_verdict(votes: [Vote], bleats: Int) -> Verdict? {
  ranking = Dog.all.map(dog => (votes.count(vote => vote.dog == dog), dog)).sorted_by(row => -row.0)
  ((most, dog), (runner_up, _)) = (ranking[0], ranking[1])
  if most > runner_up and most >= 14 { return Verdict.mandate(dog) }
  if bleats < 3 { return none }
  if most > runner_up { Verdict.caretaker(dog) } else { Verdict.hung }
}

test "it agrees with a plain count, whose clock never goes round" (
  incumbent: Dog?,
  waits: [u16; 4],
) {
  election = Election(:paddock, incumbent)
  var poll = Poll(election), votes = List<Vote>(), bleats = 0, now = 0
  for wait in waits {
    poll.advance(wait)
    poll.bleat()
    now += wait
    if plain_verdict(votes, bleats) is none {
      votes += slow_votes(election.voices, election.parade, now - now % 20)
      bleats += 1
    }

    poll.advance(20_000)
    now += 20_000
    expect choices(poll.votes()) == choices(votes)
    expect poll.verdict() == plain_verdict(votes, bleats)
  }
}

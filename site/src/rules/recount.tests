import ./bleat { votes_for }
import ./model { slow_votes }
import ./venue { Venue }

// Bleats at each of these times from the poll's opening, and recounts the last for the collie.
pub fn recount_after(election: Election, times: [Size]) -> Recount {
  var poll = Poll(election), now = 0
  for time in times {
    poll = poll.after(time - now).after_bleat()
    now = time
  }

  Recount(poll.after(20_000), :collie)
}

fn in_the_paddock(times: [Size]) -> Recount { recount_after(Election(:paddock, none), times) }

fn tallies(recount: Recount, move: Move) -> List<Size> {
  recount.election.parade.dogs.map(dog => votes_for(recount.votes(move), dog))
}

test "a bleat at 7.5 s is 0.2 s late, since 0.1 s sooner still falls short" {
  recount = in_the_paddock([7500])
  expect recount.timing() == :late(2)
  expect tallies(recount, 0) == [2, 0, 0] and recount.mandate(0) is none
  expect tallies(recount, -1) == [11, 0, 0] and recount.mandate(-1) is none
  expect tallies(recount, -2) == [17, 0, 0] and recount.mandate(-2) == Dog.collie
}

test "the poll's earlier bleats count toward a move's mandate" {
  recount = in_the_paddock([7400, 13_600])
  expect recount.timing() == :early(2) and recount.mandate(0) == Dog.puppy
  expect tallies(recount, 2) == [17, 0, 10] and recount.mandate(2) == Dog.collie
  expect in_the_paddock([13_600]).timing() == :early(5)
}

expect in_the_paddock([7400]).timing() == :late(1)
expect in_the_paddock([1000]).timing() == :no_chance
expect in_the_paddock([6400]).timing() == :won

test "a moment before the poll opened counts, since it comes round again" {
  expect in_the_paddock([300]).timing() == :late(17)
  expect in_the_paddock([18_000 + 300 - 1700]).timing() == :won
}

test "a tie is called early" {
  recount = recount_after(Election(:parliament, Dog.collie), [8700])
  expect recount.would_win(-7) and tallies(recount, -7)[0] == 48
  expect recount.would_win(7) and tallies(recount, 7)[0] == 50
  expect recount.timing() == :early(7)
}

test "every move agrees with a plain count, whose clock never goes round" (
  has_barn: Bool,
  incumbent: Dog?,
  waits: [u16; 3],
) {
  set_time_limit(3m)
  election = Election(if has_barn { Venue.farmyard } else { :paddock }, incumbent)
  backed = Dog.all[waits[0] % 3]

  // The model starts one cycle in, so that it's never asked about a time before 0.
  var poll = Poll(election), counted = List<Vote>(), now = 6 * election.parade.turn
  for wait in waits {
    if not poll.can_bleat() { break }
    poll = poll.after(wait).after_bleat().after(20_000)
    start = (now + wait) / 20 * 20
    now += Int(wait) + 20_000

    recount = Recount(poll, backed)
    var winning = List<Int>()
    for move in -20..=20 {
      votes = counted + slow_votes(election.voices, election.parade, start + 100 * move)
      counts = Dog.all[..3].map(dog => votes.count(vote => vote.dog == dog))
      yours = counts[Int(backed)]
      wins = yours >= election.quota and counts.count(count => count >= yours) == 1
      expect tallies(recount, move) == counts and recount.would_win(move) == wins
      if wins { winning.push(move) }
    }

    expect recount.timing() == match winning.min_by(move => (move.abs(), -move)) {
      none => Timing.no_chance
      some(0) => :won
      some(move) => if move > 0 { :early(move) } else { :late(-move) }
    }

    counted += slow_votes(election.voices, election.parade, start)
  }
}

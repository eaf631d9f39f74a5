// The band on the track, which marks moments at which a bleat would win your dog a mandate.
import ./bleat { Bleat, all_votes, votes_for }
import ./clock { cycle, tick }
import ./dog { Dog }
import ./election { Election }
import ./fairness { grace }
import ./parade { Parade }
import ./verdict { judge, mandate_after }

// It covers `span` ticks from the `first`. The usual band is a dog's cue and span.
pub data Band { first: Int, span: Int }

pub spec fn tally(counted: [Bleat], last: Bleat, dog: Dog) -> Int {
  counted.sum(bleat => bleat.votes.count(vote => vote.dog == dog))
    + last.votes.count(vote => vote.dog == dog)
}

pub spec fn wins_with(quota: Int, counted: [Bleat], last: Bleat, dog: Dog) -> Bool {
  tally(counted, last, dog) >= quota and every rival: Dog {
    rival == dog or tally(counted, last, rival) < tally(counted, last, dog)
  }
}

// Whether a bleat on tick number `n`, after those that are `counted`, wins this dog a mandate.
pub spec fn wins_on(election: Election, counted: [Bleat], dog: Dog, n: Int) -> Bool {
  if election.bleat_at(n * tick) returns bleat { wins_with(election.quota, counted, bleat, dog) }
}

proof fn a_first_bleat_wins_on_the_usual_band(election: Election, dog: Dog, n: Int) {
  require election.parade.dogs.has(dog)
  require 0 <= n - election.cues[Int(dog)] < election.spans[Int(dog)]
  claim wins_on(election, [], dog, n)

  if election.bleat_at(n * tick) returns bleat {
    prove judge(bleat.votes, election.quota) == :mandate(dog)
    prove every rival: Dog { votes_for(bleat.votes, rival) == tally([], bleat, rival) }
  }
}

spec fn all_win(election: Election, counted: [Bleat], dog: Dog, from: Int, to: Int) -> Bool {
  every n in from..to { wins_on(election, counted, dog, n) }
}

spec fn is_no_worse(band: Band, from: Int, to: Int) -> Bool {
  band.span > to - from or (band.span == to - from and band.first <= from)
}

// The band is the longest unbroken run of its usual ticks that win, or the earliest on a tie. If no
// run lasts 0.4 s, there's none. Until a bleat is finished, it's the usual band.
pub spec fn is_the_band(band: Band?, election: Election, counted: [Bleat], dog: Dog) -> Bool {
  (cue, span) = (election.cues[Int(dog)], election.spans[Int(dog)])
  is_sound = if band is some(run) {
    cue <= run.first
      and run.first + run.span <= cue + span
      and run.span * tick >= 400
      and all_win(election, counted, dog, run.first, run.first + run.span)
  }

  is_best = every from in cue..cue + span {
    every to in from + 1..=cue + span {
      if (to - from) * tick >= 400 and all_win(election, counted, dog, from, to) {
        band is some(run) and is_no_worse(run, from, to)
      }
    }
  }

  is_sound and is_best and (not counted.is_empty() or band == Band { first: cue, span })
}

pub fn find_band(election: Election, counted: [Bleat], dog: Dog) -> Band? {
  require election.parade.dogs.has(dog)
  claim is_the_band(result, election, counted, dog)

  (cue, span) = (election.cues[Int(dog)], election.spans[Int(dog)])
  if counted.is_empty() {
    prove every n in cue..cue + span { wins_on(election, counted, dog, n) } by {
      a_first_bleat_wins_on_the_usual_band(election, dog, n)
    }

    return Band { first: cue, span }
  }

  votes_in = all_votes(counted)
  var longest = Band { first: cue, span: 0 }, first = cue
  for n in cue..cue + span {
    invariant cue <= first <= n and n - first <= longest.span
    invariant cue <= longest.first <= first and longest.first + longest.span <= n
    invariant first == cue or not wins_on(election, counted, dog, first - 1)
    invariant every m in first..n { wins_on(election, counted, dog, m) }
    invariant all_win(election, counted, dog, longest.first, longest.first + longest.span)
    invariant every from in cue..n {
      every to in from + 1..=n {
        if all_win(election, counted, dog, from, to) { is_no_worse(longest, from, to) }
      }
    }

    if mandate_after(votes_in, election.bleat_at(n * tick), election.quota) != dog {
      first = n + 1
    } else if n + 1 - first > longest.span {
      longest = Band { first, span: n + 1 - first }
    }
  }

  if longest.span >= grace { longest } else { none }
}

// The least and the most time before a dog's next turn at which it's on the band. A cue comes only
// every other lap, since the heads differ between the two, so on the other lap this is none.
pub fn Band.stretch(self, parade: Parade, dog: Dog, time: Int) -> (Int, Int)? {
  start = @first * tick
  most = parade.until_turn(Int(dog), start)
  next_turn = time + parade.until_turn(Int(dog), time)
  if (next_turn - (start + most)) % cycle(parade) != 0 { return none }
  (most - @span * tick, most)
}

// What's left of a dog's usual band, once some of a poll's bleats are finished.
import ./band { Band, shortest_band }
import ./bleat { Bleat, all_votes, votes_for }
import ./clock { tick }
import ./dog { Dog }
import ./election { Election }
import ./verdict { judge, mandate_after, total }

pub spec fn tally(counted: [Bleat], last: Bleat, dog: Dog?) -> Int {
  counted.sum(bleat => bleat.votes.count(vote => vote.dog == dog))
    + last.votes.count(vote => vote.dog == dog)
}

pub spec fn wins_with(quota: Int, counted: [Bleat], last: Bleat, dog: Dog) -> Bool {
  tally(counted, last, dog) >= quota and every rival: Dog {
    rival == dog or tally(counted, last, rival) < tally(counted, last, dog)
  }
}

// Whether a bleat on tick number `n`, after those that are `counted`, wins this dog a mandate.
pub spec fn wins_on(election: Election, counted: [Bleat], dog: Dog, n: Int) -> Bool {
  if election.bleat_at(n * tick) returns bleat { wins_with(election.quota, counted, bleat, dog) }
}

proof fn a_first_bleat_wins_on_the_usual_band(election: Election, dog: Dog, n: Int) {
  require election.parade.dogs.has(dog)
  require 0 <= n - election.usual_band(dog).first < election.usual_band(dog).span
  claim wins_on(election, [], dog, n)

  if election.bleat_at(n * tick) returns bleat {
    prove judge(bleat.votes, election.quota) == :mandate(dog)
  }
}

spec fn all_win(election: Election, counted: [Bleat], dog: Dog, from: Int, to: Int) -> Bool {
  every n in from..to { wins_on(election, counted, dog, n) }
}

spec fn is_no_worse(band: Band, from: Int, to: Int) -> Bool {
  band.span > to - from or (band.span == to - from and band.first <= from)
}

// The band is the longest unbroken run of its usual ticks that win, or the earliest on a tie. If no
// run lasts 0.4 s, there's none. Until a bleat is finished, it's the usual band.
pub spec fn is_the_band(band: Band?, election: Election, counted: [Bleat], dog: Dog) -> Bool {
  usual = election.usual_band(dog)
  end = usual.first + usual.span
  is_sound = if band is some(run) {
    usual.first <= run.first
      and run.first + run.span <= end
      and run.span * tick >= 400
      and all_win(election, counted, dog, run.first, run.first + run.span)
  }

  is_best = every from in usual.first..end {
    every to in from + 1..=end {
      if (to - from) * tick >= 400 and all_win(election, counted, dog, from, to) {
        band is some(run) and is_no_worse(run, from, to)
      }
    }
  }

  is_sound and is_best and (not counted.is_empty() or band == usual)
}

pub fn find_band(election: Election, counted: [Bleat], dog: Dog) -> Band? {
  require election.parade.dogs.has(dog)
  claim is_the_band(result, election, counted, dog)

  usual = election.usual_band(dog)
  end = usual.first + usual.span
  if counted.is_empty() {
    prove every n in usual.first..end { wins_on(election, counted, dog, n) } by {
      a_first_bleat_wins_on_the_usual_band(election, dog, n)
    }

    return usual
  }

  votes_in = all_votes(counted)
  var longest = Band { first: usual.first, span: 0 }, first = usual.first
  for n in usual.first..end {
    invariant usual.first <= first <= n and n - first <= longest.span
    invariant usual.first <= longest.first <= first and longest.first + longest.span <= n
    invariant first == usual.first or not wins_on(election, counted, dog, first - 1)
    invariant every m in first..n { wins_on(election, counted, dog, m) }
    invariant all_win(election, counted, dog, longest.first, longest.first + longest.span)
    invariant every from in usual.first..n {
      every to in from + 1..=n {
        if all_win(election, counted, dog, from, to) { is_no_worse(longest, from, to) }
      }
    }

    bleat = election.bleat_at(n * tick)
    prove every rival: Dog {
      total(votes_in, bleat, rival) == tally(counted, bleat, rival)
    }

    if mandate_after(votes_in, bleat, election.quota) != dog {
      first = n + 1
    } else if n + 1 - first > longest.span {
      longest = Band { first, span: n + 1 - first }
    }
  }

  if longest.span >= shortest_band { longest } else { none }
}

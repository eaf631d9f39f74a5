// An election while it's being held: the clock, your breaths, and the votes so far.
import ./bleat { Bleat, Vote }
import ./election { Election, cycle }
import ./verdict { Verdict, judge }

pub const breaths = 3

// The count stays open this long after its last vote has landed.
const settling = 400

pub type Poll {
  pub readonly election: Election,
  pub readonly clock: Int = 0,
  pub readonly flight: Bleat? = none,
  pub readonly counted: List<Bleat> = [],
}
  claim @counted.size + (if @flight is none { 0 } else { 1 }) <= breaths

pub fn Poll.new(take election: Election) -> Poll { Poll { election } }

pub fn Poll.breaths_spent(self) -> Int {
  @counted.size + (if @flight is none { 0 } else { 1 })
}

// The votes that have got to the rock. They add up from one bleat to the next.
pub fn Poll.votes(self) -> List<Vote> {
  @counted.flat_map(bleat => bleat.votes) + (@flight?.landed_by(@clock) else [])
}

// A mandate closes the poll early. Otherwise it stays open while you have breath.
pub fn Poll.verdict(self) -> Verdict? {
  claim if result is some(verdict) {
    @flight is none and verdict == judge(@votes(), @election.venue.quota)
  }

  if @flight is not none { return none }
  so_far = judge(@votes(), @election.venue.quota)
  if so_far is :mandate(_) or @breaths_spent() == breaths { so_far } else { none }
}

pub fn Poll.can_bleat(self) -> Bool { @flight is none and @verdict() is none }

pub fn Poll.bleat(edit self) {
  claim if old @can_bleat() {
    @flight == @election.bleat_at(@clock) and @breaths_spent() == old @breaths_spent() + 1
  } else {
    identical(self, old self)
  }

  if @can_bleat() { @flight = @election.bleat_at(@clock) }
}

pub fn Poll.advance(edit self, elapsed: Size) {
  claim @breaths_spent() == old @breaths_spent()

  // A bleat is never lost, changed or counted twice.
  claim if old @flight is some(bleat) and @flight is none {
    @counted == old @counted + [bleat]
  } else {
    @counted == old @counted and @flight == old @flight
  }

  @clock += elapsed
  if @flight is some(bleat) {
    if bleat.votes.any(vote => vote.lands_at + settling > @clock) { return }
    @counted.push(bleat)
    @flight = none
  }

  // The clock goes round, so a cue that you've missed always comes again.
  @clock = @clock.floor_mod(cycle(@election.parade))
}

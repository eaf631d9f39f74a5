// An election while it's being held: the clock, your breaths, and the votes so far.
import ./bleat { Bleat, Vote, all_votes }
import ./clock { cycle, tick }
import ./dog { Dog }
import ./election { Election, every_candidate_can_win }
import ./verdict { Verdict, judge }

pub const breaths = 3

// The count stays open this long after its last vote has landed.
const settling = 400

pub type Poll {
  pub readonly election: Election,
  pub readonly clock: Int = 0,
  pub readonly flight: Bleat? = none,
  pub readonly counted: List<Bleat> = [],
}
  claim @counted.size + (if @flight is none { 0 } else { 1 }) <= 3
  // Every vote comes from a real bleat in this election, so what's proved of a bleat holds of it.
  claim every bleat in @counted { bleat == @election.bleat_at(bleat.start) }
  claim if @flight is some(bleat) { bleat == @election.bleat_at(bleat.start) }
  claim every bleat in @counted { 0 <= bleat.start < cycle(@election.parade) }
  claim if @flight is some(bleat) { 0 <= bleat.start < cycle(@election.parade) }
  claim @clock >= 0 and (@flight is not none or @clock < cycle(@election.parade))

pub fn Poll.new(take election: Election) -> Poll {
  claim result.election == election and result.clock == 0
  claim result.flight is none and result.counted.is_empty()

  Poll { election }
}

pub fn Poll.breaths_spent(self) -> Int {
  @counted.size + (if @flight is none { 0 } else { 1 })
}

// A dog's votes from each finished bleat, and those of the bleat in the air that have landed.
pub spec fn Poll.tally(self, dog: Dog?) -> Int {
  finished = @counted.sum(bleat => bleat.votes.count(vote => vote.dog == dog))
  in_the_air = @flight else return finished
  finished + in_the_air.votes.count(vote => vote.dog == dog and vote.lands_at <= @clock)
}

pub spec fn Poll.is_led_by(self, dog: Dog) -> Bool {
  every rival: Dog { rival == dog or @tally(rival) < @tally(dog) }
}

pub spec fn Poll.has_mandate_for(self, dog: Dog) -> Bool {
  @is_led_by(dog) and @tally(dog) >= @election.quota
}

pub spec fn Poll.is_closed(self) -> Bool {
  @flight is none and (@counted.size == 3 or any dog: Dog { @has_mandate_for(dog) })
}

// The votes that have got to the rock. They add up from one bleat to the next.
pub fn Poll.votes(self) -> List<Vote> {
  claim every dog: Dog? { result.count(vote => vote.dog == dog) == @tally(dog) }

  all_votes(@counted) + (@flight?.landed_by(@clock) else [])
}

// A mandate closes the poll early. Otherwise it stays open while you have breath.
pub fn Poll.verdict(self) -> Verdict? {
  claim if result is some(verdict) {
    @flight is none and verdict == judge(@votes(), @election.quota)
  }

  claim (result is not none) == @is_closed()
  claim if result is some(verdict) {
    match verdict {
      :mandate(dog) => @has_mandate_for(dog)
      :caretaker(dog) => @is_led_by(dog) and not @has_mandate_for(dog)
      :hung => every dog: Dog { not @is_led_by(dog) }
    }
  }

  if @flight is not none { return none }
  so_far = judge(@votes(), @election.quota)
  if so_far is :mandate(_) or @breaths_spent() == breaths { so_far } else { none }
}

pub fn Poll.can_bleat(self) -> Bool {
  claim result == (@flight is none and not @is_closed())

  @flight is none and @verdict() is none
}

pub fn Poll.bleat(edit self) {
  claim @election == old @election and @clock == old @clock and @counted == old @counted
  claim if old @can_bleat() {
    @flight == @election.bleat_at(@clock) and @breaths_spent() == old @breaths_spent() + 1
  } else {
    identical(self, old self)
  }

  // Whenever you bleat, a closed building stays silent.
  claim if old @can_bleat() and @flight is some(bleat) {
    every i, is_closed in @election.closed {
      if is_closed { bleat.cries[i] is none }
    }
  }

  if @can_bleat() { @flight = @election.bleat_at(@clock) }
}

pub fn Poll.advance(edit self, elapsed: Size) {
  claim @election == old @election and @breaths_spent() == old @breaths_spent()

  // A bleat is never lost, changed or counted twice.
  claim if old @flight is some(bleat) and @flight is none {
    @counted == old @counted + [bleat]
  } else {
    @counted == old @counted and @flight == old @flight
  }

  // It's counted 0.4 s after its last vote has landed, and neither sooner nor later.
  spec now = old @clock + elapsed
  claim if old @flight is some(bleat) {
    (@flight is none) == every vote in bleat.votes { vote.lands_at + 400 <= now }
  }

  claim @clock == if @flight is none { now % cycle(@election.parade) } else { now }

  // No dog ever sees its tally go down, and a result never changes once it's in.
  claim every dog: Dog? { @tally(dog) >= old @tally(dog) }
  claim if old @is_closed() { @verdict() == old @verdict() }

  @clock += elapsed
  if @flight is some(bleat) {
    if bleat.votes.any(vote => vote.lands_at + settling > @clock) { return }
    @counted.push(bleat)
    @flight = none
  }

  // The clock goes round, so a chance that you've missed always comes again.
  @clock = @clock.floor_mod(cycle(@election.parade))
}

// A claim can't call a function that edits, so it calls one of these two.
pub fn Poll.after_bleat(take self) -> Poll {
  @bleat()
  self
}

pub fn Poll.after(take self, elapsed: Size) -> Poll {
  @advance(elapsed)
  self
}

// This is a proof, and the page never calls it. Whatever the clock says, a candidate who isn't
// behind has a chance within one cycle, and before your first bleat that's all of them. The chance
// lasts 0.4 s, and a bleat in it wins a mandate as soon as it's counted.
pub fn a_missed_chance_comes_round(take poll: Poll, dog: Dog, late: Size, count_for: Size) -> Bool {
  proved require poll.can_bleat() and poll.election.parade.dogs.has(dog) and late < 400
  proved require every rival: Dog { poll.tally(rival) <= poll.tally(dog) }

  claim result

  election = copy poll.election
  start = election.usual_band(dog).first * tick
  wait = start - poll.clock + (if start < poll.clock { cycle(election.parade) } else { 0 })
  if not (0 <= wait < cycle(election.parade)) { return false }
  spec before = poll
  poll.advance(wait + late)
  prove poll.clock == start + late
  prove every rival: Dog { poll.tally(rival) == before.tally(rival) }
  proof every_candidate_can_win(election, dog, start + late)
  poll.bleat()
  bleat = copy poll.flight else return false
  prove judge(bleat.votes, election.quota) == :mandate(dog)
  prove bleat.votes.count(vote => vote.dog == dog) >= election.quota
  poll.advance(count_for)
  if poll.flight is not none { return true }
  prove poll.counted == before.counted + [bleat]
  prove every rival: Dog {
    poll.tally(rival) == before.tally(rival) + bleat.votes.count(vote => vote.dog == rival)
  }

  prove poll.has_mandate_for(dog)
  poll.verdict() == Verdict.mandate(dog)
}

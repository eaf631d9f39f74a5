// The help that a player gets at first, and again after losing.
import ./bleat { Bleat, votes_for }
import ./career { Career }
import ./dog { Dog }
import ./election { Election, cycle, tick }
import ./poll { Poll }
import ./verdict { Verdict, judge }

// A marker on the track shows where your dog should be. A prompt also says when to press.
pub type Help = unaided | marker | prompt

pub fn help_for(career: Career) -> Help {
  if career.venue() == :paddock or career.setbacks >= 2 { return :prompt }
  if career.venue() is :farmyard | :parish or career.setbacks == 1 { :marker } else { :unaided }
}

// The least and the most time before a dog's next turn at which it's worth bleating. A cue comes
// only every other lap, since the heads differ between the two, so on the other lap this is none.
pub fn marked_stretch(election: Election, dog: Dog, time: Int) -> (Int, Int)? {
  (parade, place) = (election.parade, Int(dog))
  cue = election.cues[place] * tick
  most = parade.until_turn(place, cue)
  next_turn = time + parade.until_turn(place, time)
  if (next_turn - (cue + most)) % cycle(parade) != 0 { return none }
  (most - election.spans[place] * tick, most)
}

// A first bleat wins whenever your dog is on the band.
pub proof fn the_band_never_misleads(election: Election, dog: Dog, time: Int) {
  require election.parade.dogs.has(dog) and 0 <= time < cycle(election.parade)

  claim if election.bleat_at(time) returns bleat {
    if is_marked(election, dog, time) { judge(bleat.votes, election.quota) == :mandate(dog) }
  }

  // An empty band won't do.
  claim if time == election.cues[Int(dog)] * tick { is_marked(election, dog, time) }

  // The band covers just the ticks of the dog's span, as far as its next turn.
  (parade, place) = (election.parade, Int(dog))
  prove place < parade.dogs.size and parade.dogs[place] == dog
  (cue, span) = (election.cues[place], election.spans[place])
  prove cue >= 0 and span >= 20 and (cue + span) * tick <= cycle(parade)
  prove is_marked(election, dog, time)
    == (cue * tick <= time < (cue + span) * tick
      and time - cue * tick < parade.until_turn(place, cue * tick))
}

// This is a proof, and the page never calls it. Whichever breath it is, a bleat with your dog on
// the band wins it a mandate as soon as it's counted.
pub fn the_band_holds_for_every_breath(take poll: Poll, backed: Dog, count_for: Size) -> Bool {
  proved require poll.can_bleat() and poll.election.parade.dogs.has(backed)
  claim result

  if not is_marked(poll.election, backed, poll.clock) { return true }
  proof the_band_never_misleads(poll.election, backed, poll.clock)
  poll.bleat()
  poll.advance(count_for)
  poll.flight is not none or poll.verdict() == Verdict.mandate(backed)
}

fn is_marked(election: Election, dog: Dog, time: Int) -> Bool {
  (least, most) = marked_stretch(election, dog, time) else return false
  least < election.parade.until_turn(Int(dog), time) <= most
}

const reaction_time = 300

// Whether a bleat would win on every tick from now until a person can react. The two ends alone
// won't do, since a run of winning ticks can have a gap in it.
pub fn is_the_moment(poll: Poll, backed: Dog) -> Bool {
  claim result == every ticks in 0..=15 { would_win(poll, backed, bleat_after(poll, ticks)) }

  for ticks in 0..=reaction_time / tick {
    if not would_win(poll, backed, bleat_after(poll, ticks)) { return false }
  }

  true
}

fn bleat_after(poll: Poll, ticks: Int) -> Bleat {
  poll.election.bleat_at((poll.clock + ticks * tick) % cycle(poll.election.parade))
}

fn would_win(poll: Poll, backed: Dog, bleat: Bleat) -> Bool {
  claim result
    == (tally_with(poll, bleat, backed) >= poll.election.quota and every rival: Dog {
      rival == backed or tally_with(poll, bleat, rival) < tally_with(poll, bleat, backed)
    })

  votes = poll.votes() + bleat.votes
  prove every dog: Dog { votes_for(votes, dog) == tally_with(poll, bleat, dog) }
  judge(votes, poll.election.quota) == :mandate(backed)
}

spec fn tally_with(poll: Poll, bleat: Bleat, dog: Dog) -> Int {
  poll.tally(dog) + bleat.votes.count(vote => vote.dog == dog)
}

// This is a proof, and the page never calls it. A bleat within 0.3 s of any "Now!" wins your dog a
// mandate as soon as it's counted.
pub fn the_prompt_never_misleads(
  take poll: Poll,
  backed: Dog,
  late: Size,
  count_for: Size,
) -> Bool {
  proved require poll.can_bleat() and late <= 300
  claim result

  if not is_the_moment(poll, backed) { return true }
  spec before = poll

  // The late bleat starts on one of the ticks that were tried, even if the clock goes round first.
  spec length = cycle(poll.election.parade)
  spec ticks = (poll.clock + late) / tick - poll.clock / tick
  prove length % tick == 0 and length > 400 by { cases poll.election.venue }
  prove 0 <= ticks <= 15
  prove would_win(before, backed, bleat_after(before, ticks))
  poll.advance(late)
  prove poll.clock / tick == (before.clock + ticks * tick) % length / tick
  prove every rival: Dog { poll.tally(rival) == before.tally(rival) }
  prove not poll.is_closed()
  poll.bleat()
  bleat = copy poll.flight else return false
  prove bleat == bleat_after(before, ticks)

  // Counting it gives the tallies that the prompt foresaw.
  poll.advance(count_for)
  if poll.flight is not none { return true }
  prove poll.counted == before.counted + [bleat]
  prove every rival: Dog { poll.tally(rival) == tally_with(before, bleat, rival) }
  prove poll.has_mandate_for(backed)
  poll.verdict() == Verdict.mandate(backed)
}

// The help that a player gets at first, and again after losing.
import ./band { Band }
import ./bleat { Bleat }
import ./career { Career }
import ./clock { cycle, tick }
import ./dog { Dog }
import ./poll { Poll }
import ./shrinking { tally, wins_on, wins_with }
import ./sitting { Sitting }
import ./verdict { Verdict, mandate_after, total }

// The band shows where your dog should be. A prompt adds "Now!", which says when to press.
pub type Help = unaided | band | prompt

pub fn help_for(career: Career) -> Help {
  if career.venue() == :paddock or career.setbacks >= 2 { return :prompt }
  if career.venue() is :farmyard | :parish or career.setbacks == 1 { :band } else { :unaided }
}

// Whether the band is on the track for this lap, and if so whether it's lit.
pub type BandLight = no_band | next_lap | unlit(Band) | lit(Band)

pub fn band_light(sitting: Sitting, can_bleat: Bool) -> BandLight {
  claim (result == :no_band) == (sitting.band is none)

  // It's lit for all of the band's ticks, as far as your dog's next turn, and for no others.
  claim if result is :lit(_) { can_bleat }
  claim if can_bleat and sitting.poll.flight is none and sitting.band is some(band) {
    into = sitting.poll.clock - band.first * tick
    (result is :lit(_))
      == (0 <= into < band.span * tick
        and into < sitting.poll.election.parade.until_turn(Int(sitting.backed), band.first * tick))
  }

  (parade, dog, time) = (sitting.poll.election.parade, sitting.backed, sitting.poll.clock)
  band = sitting.band else return :no_band
  if not band.is_on_this_lap(parade, dog, time) { return :next_lap }
  wait = parade.until_turn(Int(dog), time)
  is_on_it = band.shortest_wait(parade, dog) < wait <= band.longest_wait(parade, dog)
  if is_on_it and can_bleat { :lit(band) } else { :unlit(band) }
}

// This is a proof, and the page never calls it. Whichever breath it is, a bleat while the band is
// lit wins your dog a mandate as soon as it's counted.
pub fn the_band_never_misleads(sitting: Sitting, count_for: Size) -> Bool {
  proved require sitting.poll.can_bleat()
  claim result

  if band_light(sitting, true) is not :lit(_) { return true }
  (before, backed) = (sitting.poll, sitting.backed)
  prove wins_on(before.election, before.counted, backed, before.clock / tick)
  bleated = before.after_bleat()
  bleat = copy bleated.flight else return false
  prove bleat == before.election.bleat_at(before.clock / tick * tick)
  prove wins_with(before.election.quota, before.counted, bleat, backed)
  after = bleated.after(count_for)
  if after.flight is not none { return true }

  // Counting it gives the tallies that the band foresaw.
  prove after.counted == before.counted + [bleat]
  prove every rival: Dog { after.tally(rival) == tally(before.counted, bleat, rival) } by {
    the_last_bleat_adds_its_votes(after, before.counted, bleat, rival)
  }

  after.verdict() == Verdict.mandate(backed)
}

proof fn the_last_bleat_adds_its_votes(poll: Poll, earlier: [Bleat], last: Bleat, dog: Dog) {
  require poll.flight is none and poll.counted == earlier + [last]
  claim poll.tally(dog) == tally(earlier, last, dog)
}

const reaction_time = 300

// Whether a bleat would win on every tick from now until a person can react. The two ends alone
// won't do, since a run of winning ticks can have a gap in it.
pub fn is_the_moment(poll: Poll, backed: Dog) -> Bool {
  claim result == every ticks in 0..=15 { would_win(poll, backed, bleat_after(poll, ticks)) }

  votes_in = poll.votes()
  for ticks in 0..=reaction_time / tick {
    invariant every tried in 0..ticks { would_win(poll, backed, bleat_after(poll, tried)) }

    bleat = bleat_after(poll, ticks)
    prove every dog: Dog { total(votes_in, bleat, dog) == tally_with(poll, bleat, dog) }
    if mandate_after(votes_in, bleat, poll.election.quota) != backed { return false }
  }

  true
}

fn bleat_after(poll: Poll, ticks: Int) -> Bleat {
  poll.election.bleat_at((poll.clock + ticks * tick) % cycle(poll.election.parade))
}

spec fn would_win(poll: Poll, backed: Dog, bleat: Bleat) -> Bool {
  tally_with(poll, bleat, backed) >= poll.election.quota and every rival: Dog {
    rival == backed or tally_with(poll, bleat, rival) < tally_with(poll, bleat, backed)
  }
}

spec fn tally_with(poll: Poll, bleat: Bleat, dog: Dog) -> Int {
  poll.tally(dog) + bleat.votes.count(vote => vote.dog == dog)
}

// This is a proof, and the page never calls it. A bleat within 0.3 s of any "Now!" wins your dog a
// mandate as soon as it's counted.
pub fn the_prompt_never_misleads(
  take poll: Poll,
  backed: Dog,
  late: Size,
  count_for: Size,
) -> Bool {
  proved require poll.can_bleat() and late <= 300
  claim result

  if not is_the_moment(poll, backed) { return true }
  spec before = poll

  // The late bleat starts on one of the ticks that were tried, even if the clock goes round first.
  spec length = cycle(poll.election.parade)
  spec ticks = (poll.clock + late) / tick - poll.clock / tick
  prove length % tick == 0 and length > 400 by { cases poll.election.venue }
  prove 0 <= ticks <= 15
  prove would_win(before, backed, bleat_after(before, ticks))
  poll.advance(late)
  prove poll.clock / tick == (before.clock + ticks * tick) % length / tick
  prove every rival: Dog { poll.tally(rival) == before.tally(rival) }
  prove not poll.is_closed()
  poll.bleat()
  bleat = copy poll.flight else return false
  prove bleat == bleat_after(before, ticks)

  // Counting it gives the tallies that the prompt foresaw.
  poll.advance(count_for)
  if poll.flight is not none { return true }
  prove poll.counted == before.counted + [bleat]
  prove every rival: Dog { poll.tally(rival) == tally_with(before, bleat, rival) }
  prove poll.has_mandate_for(backed)
  poll.verdict() == Verdict.mandate(backed)
}

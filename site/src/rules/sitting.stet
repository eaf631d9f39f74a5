// One election of your career: its poll, the dog that you back, and what its result does for you.
import ./band { Band }
import ./career { Career }
import ./dog { Dog }
import ./election { Election }
import ./poll { Poll }
import ./recount { Recount }
import ./shrinking { find_band, is_the_band }

// `opening` is the career as it stood when this poll opened. `recounts` has one for each bleat of
// the latest poll in which you finished any, which may be the poll before this one. The band
// takes up to 50 bleats to find, so it's kept.
pub type Sitting {
  pub readonly opening: Career,
  pub readonly career: Career,
  pub readonly poll: Poll,
  pub readonly backed: Dog,
  pub readonly recounts: List<Recount>,
  pub readonly band: Band?,
}
  // It's held at the venue that you've reached, in the formation of the last winner.
  claim @poll.election.venue == @opening.venue() and @poll.election.incumbent == @opening.incumbent
  claim @poll.election.parade.dogs.has(@backed)
  // Its quota is settled as it opens, so a term that it wins you raises only the next one's.
  claim @poll.election.quota == @opening.quota()
  // Until the dome is up, it's the venue's usual election.
  claim @opening.is_complete() or @poll.election == Election(@opening.venue(), @opening.incumbent)
  // The election isn't recorded while it's open, and is recorded exactly once when it has closed.
  claim @career == match @poll.verdict() {
    some(verdict) => @opening.after(verdict, @backed, @poll.counted.size)
    none => @opening
  }
  // So the flock rises by one venue at most, and only on votes that your dog really got.
  claim @career.mandates.size
    == @opening.mandates.size
      + Int(@poll.is_closed() and @poll.has_mandate_for(@backed) and @opening.mandates.size < 6)
  // After the dome, those votes win a further term instead, and nothing changes the score.
  claim @career.further_terms
    == @opening.further_terms
      + Int(@poll.is_closed() and @poll.has_mandate_for(@backed) and @opening.mandates.size == 6)
  claim if @opening.is_complete() { @career.total_breaths() == @opening.total_breaths() }
  // The recounts are of the bleats that were counted, and each counts just the ones before it.
  claim @poll.counted.is_empty() or @recounts.size == @poll.counted.size
  claim every i, bleat in @poll.counted {
    @recounts[i].bleat == bleat
      and @recounts[i].earlier == @poll.counted[..i]
      and @recounts[i].election == @poll.election
      and @recounts[i].backed == @backed
  }
  // The band is for the dog that you back, and allows for every finished bleat.
  claim is_the_band(@band, @poll.election, @poll.counted, @backed)

pub fn Sitting.new(career: Career) -> Sitting {
  claim result.career == career and result.backed == career.favorite()
  claim result.poll.breaths_spent() == 0 and result.recounts.is_empty()

  open(career, career.favorite(), [])
}

fn open(take career: Career, backed: Dog, take recounts: List<Recount>) -> Sitting {
  proved require career.venue().parade().dogs.has(backed)

  poll = Poll(Election(career.venue(), career.incumbent).raised_to(career.quota()))
  band = find_band(poll.election, poll.counted, backed)
  Sitting { opening: career, career, poll, backed, recounts, band }
}

// Your first bleat commits you, or you could simply back whoever was winning.
pub fn Sitting.can_choose(self) -> Bool { @poll.breaths_spent() == 0 }

pub fn Sitting.back(edit self, dog: Dog) {
  spec is_free = old @poll.flight is none and old @poll.counted.is_empty()
  claim @backed == if is_free and @poll.election.parade.dogs.has(dog) { dog } else { old @backed }
  claim @poll == old @poll and @opening == old @opening and @recounts == old @recounts

  if not @can_choose() or not @poll.election.parade.dogs.has(dog) { return }
  @backed = dog
  @band = find_band(@poll.election, @poll.counted, dog)
}

pub fn Sitting.bleat(edit self) {
  claim @backed == old @backed and @opening == old @opening
  claim @poll == (old @poll).after_bleat() and @recounts == old @recounts

  @poll.bleat()
}

pub fn Sitting.advance(edit self, elapsed: Size) {
  claim @backed == old @backed and @opening == old @opening
  claim @poll == (old @poll).after(elapsed)
  claim if @poll.counted == old @poll.counted { @recounts == old @recounts }

  was_counting = @poll.flight is not none
  @poll.advance(elapsed)
  if not was_counting or @poll.flight is not none { return }

  if @poll.counted.size == 1 { @recounts.clear() }
  @recounts.push(Recount(@poll, @backed))
  @band = find_band(@poll.election, @poll.counted, @backed)
  if @poll.verdict() is some(verdict) { @career.record(verdict, @backed, @poll.breaths_spent()) }
}

// Opens the next election. You stay with your dog until you've won it a mandate.
pub fn Sitting.hand_over(edit self) {
  claim @career == old @career and @recounts == old @recounts

  // The next quota counts the term that you've just won.
  claim if old @poll.is_closed() { @poll.election.quota == @career.quota() }

  // You can't walk out on a poll that's going badly.
  claim if old @poll.is_closed() { @poll.breaths_spent() == 0 } else { identical(self, old self) }

  spec has_won = old @poll.is_closed() and old @poll.has_mandate_for(@backed)
  claim @backed == if has_won { @career.favorite() } else { old @backed }

  verdict = @poll.verdict() else return
  backed = if verdict == :mandate(@backed) { @career.favorite() } else { @backed }
  self = open(@career, backed, @recounts)
}

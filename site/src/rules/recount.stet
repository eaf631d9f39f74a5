// A finished bleat, looked at again: what it would have got a little earlier, or a little later.
import ./bleat { Bleat, Vote, all_votes, votes_for }
import ./clock { cycle }
import ./dog { Dog }
import ./election { Election }
import ./mark { Mark, are_true, marks }
import ./poll { Poll }
import ./verdict { Verdict, mandate_after, total }

// A bleat is moved by whole tenths of a second. A positive move makes it later.
pub const longest_move = 20
const tenth = 100

pub type Move = Int where -longest_move <= it <= longest_move

// Early and late are in tenths of a second.
pub type Timing = won | early(Int) | late(Int) | no_chance

// `earlier` is the poll's bleats before this one. The winning moves take 41 bleats to find, so
// they're kept.
pub type Recount {
  pub readonly election: Election,
  pub readonly backed: Dog,
  pub readonly earlier: List<Bleat>,
  pub readonly bleat: Bleat,
  wins: List<Bool>,
}
  // Until it's moved, it's the very bleat that was counted.
  claim moved(@election, @bleat, 0) == @bleat
  claim @wins.size == 41 and every i in 0..41 {
    @wins[i]
      == (mandate_after(all_votes(@earlier), moved(@election, @bleat, i - 20), @election.quota)
        == @backed)
  }

// The recount of the poll's latest finished bleat.
pub fn Recount.new(poll: Poll, backed: Dog) -> Recount {
  require not poll.counted.is_empty()
  claim result.election == poll.election and result.backed == backed
  claim result.earlier + [result.bleat] == poll.counted

  (election, last) = (poll.election, poll.counted.size - 1)
  (earlier, bleat) = (poll.counted[..last], poll.counted[last])
  votes_in = all_votes(earlier)
  wins = List.filled_by(2 * longest_move + 1, i => {
    mandate_after(votes_in, moved(election, bleat, i - longest_move), election.quota) == backed
  })

  Recount { election, backed, earlier, bleat, wins }
}

// The clock goes round, so a moment before the poll opened is one near the end of the cycle.
fn moved(election: Election, bleat: Bleat, move: Move) -> Bleat {
  election.bleat_at((bleat.start + move * tenth).floor_mod(cycle(election.parade)))
}

pub fn Recount.moved(self, move: Move) -> Bleat {
  claim if move == 0 { result == @bleat }

  moved(@election, @bleat, move)
}

pub fn Recount.marks(self, move: Move) -> List<Mark?> {
  claim are_true(result, @election.voices, @moved(move), @backed)

  marks(@election, @moved(move).start, @backed)
}

// A poll for replaying it in, where it has only just been bleated.
pub fn Recount.replay(self, move: Move) -> Poll {
  claim result.election == @election and result.flight == @moved(move)

  Poll(@election).after(@moved(move).start).after_bleat()
}

pub spec fn Recount.tally(self, move: Move, dog: Dog?) -> Int {
  @earlier.sum(bleat => bleat.votes.count(vote => vote.dog == dog))
    + @moved(move).votes.count(vote => vote.dog == dog)
}

pub spec fn Recount.has_mandate_for(self, move: Move, dog: Dog) -> Bool {
  @tally(move, dog) >= @election.quota
    and every rival: Dog { rival == dog or @tally(move, rival) < @tally(move, dog) }
}

// The votes of the real bleats before this one, and then its own.
pub fn Recount.votes(self, move: Move) -> List<Vote> {
  claim every dog: Dog? { result.count(vote => vote.dog == dog) == @tally(move, dog) }

  all_votes(@earlier) + @moved(move).votes
}

pub fn Recount.mandate(self, move: Move) -> Dog? {
  claim every dog: Dog { (result == dog) == @has_mandate_for(move, dog) }

  (votes_in, bleat) = (all_votes(@earlier), @moved(move))
  prove every dog: Dog { total(votes_in, bleat, dog) == @tally(move, dog) }
  mandate_after(votes_in, bleat, @election.quota)
}

pub fn Recount.would_win(self, move: Move) -> Bool {
  claim result == (@mandate(move) == @backed)

  @wins[move + longest_move]
}

pub fn Recount.timing(self) -> Timing {
  // The move that's named wins, and no smaller one does. A tie is called early.
  claim match result {
    :won => @would_win(0)
    :early(tenths) => 1 <= tenths <= 20 and @would_win(tenths) and @loses(1 - tenths, tenths - 1)
    :late(tenths) => 1 <= tenths <= 20 and @would_win(-tenths) and @loses(1 - tenths, tenths)
    :no_chance => @loses(-20, 20)
  }

  if @would_win(0) { return :won }
  for tenths in 1..=longest_move {
    if @would_win(tenths) { return :early(tenths) }
    if @would_win(-tenths) { return :late(tenths) }
  }

  :no_chance
}

spec fn Recount.loses(self, from: Int, to: Int) -> Bool {
  every move in -20..=20 {
    if from <= move <= to { not @would_win(move) }
  }
}

// This is a proof, and the page never calls it. Had you waited for a move's moment to come round,
// and bleated then, you'd have got the very bleat, tallies and mandate that the recount shows.
pub fn a_recount_never_misleads(
  poll: Poll,
  backed: Dog,
  dog: Dog,
  move: Move,
  count_for: Size,
) -> Bool {
  proved require poll.can_bleat()
  claim result

  (election, length) = (poll.election, cycle(poll.election.parade))
  prove length % 20 == 0 and length > 2000 by { cases election.venue }
  real = poll.after_bleat().after(count_for)
  if real.flight is not none { return true }
  recount = Recount(real, backed)
  prove recount.earlier == poll.counted and recount.bleat.start == poll.clock / 20 * 20
  shown = recount.moved(move)

  // A move is a whole number of ticks, so both bleats start on the same one.
  waited = poll.after(length + 100 * move)
  prove waited.clock / 20 == (recount.bleat.start + 100 * move).floor_mod(length) / 20

  // Waiting changes no tally, so the poll is still open.
  prove every rival: Dog { waited.tally(rival) == poll.tally(rival) }
  prove not waited.is_closed()
  bleated = waited.after_bleat()
  prove bleated.flight == shown
  other = bleated.after(count_for)
  if other.flight is not none { return true }
  prove other.counted == poll.counted + [shown]
  prove every rival: Dog { other.tally(rival) == recount.tally(move, rival) }
  other.counted == recount.earlier + [shown]
    and votes_for(other.votes(), dog) == votes_for(recount.votes(move), dog)
    and (other.verdict() == Verdict.mandate(dog)) == (recount.mandate(move) == dog)
}

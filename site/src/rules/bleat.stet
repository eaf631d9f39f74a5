// One bleat: who takes it up, and which dog gets each of their votes.
import ./cry { Cry, really_reached, spread, you }
import ./dog { Dog }
import ./ground { rock, travel_time }
import ./parade { Parade }
import ./voice { Voice }

// A vote that finds the rock bare has no dog, and is spoiled.
pub data Vote { voter: Size, lands_at: Int, dog: Dog? }

pub data Bleat { start: Int, cries: List<Cry?>, votes: List<Vote> }

// The claims don't call `is_sheep`, since a slip in that would give a building a vote in both.
spec fn is_building(voice: Voice) -> Bool { voice.kind is :barn | :dome }

// The voter is a sheep whom the cry reached, and the vote goes to whoever is on the rock when that
// sheep's own voice gets there.
spec fn is_honest(vote: Vote, voices: [Voice], parade: Parade, cries: [Cry?]) -> Bool {
  vote.voter < voices.size
    and not is_building(voices[vote.voter])
    and (vote.voter == you or really_reached(voices, cries, vote.voter))
    and cries[vote.voter] is some(own)
    and vote.lands_at == own.heard_at + travel_time(voices[vote.voter].place, rock)
    and vote.dog == parade.standing(vote.lands_at)
}

pub fn Bleat.new(voices: [Voice], parade: Parade, start: Int) -> Bleat {
  require voices.size > 0
  claim result.start == start and result.cries == spread(voices, start)

  // Each sheep votes at most once, and only if the cry really reached it.
  claim every later in 0..result.votes.size {
    every earlier in 0..later { result.votes[earlier].voter != result.votes[later].voter }
  }

  claim every vote in result.votes { is_honest(vote, voices, parade, result.cries) }

  // No sheep that cried loses its vote.
  claim every i in 0..voices.size {
    if not is_building(voices[i]) and result.cries[i] is not none {
      any vote in result.votes { vote.voter == i }
    }
  }

  cries = spread(voices, start)
  var votes = List<Vote>()
  for voter, sheep in voices {
    own = cries[voter] else continue
    if not sheep.is_sheep() { continue }
    lands_at = own.heard_at + travel_time(sheep.place, rock)
    votes.push(Vote { voter, lands_at, dog: parade.standing(lands_at) })
  }

  Bleat { start, cries, votes }
}

pub fn Bleat.landed_by(self, time: Int) -> List<Vote> {
  claim every dog: Dog? {
    result.count(vote => vote.dog == dog)
      == @votes.count(vote => vote.dog == dog and vote.lands_at <= time)
  }

  @votes.filter(vote => vote.lands_at <= time)
}

pub fn Bleat.last_landing(self) -> Int {
  claim every vote in @votes { vote.lands_at <= result }
  claim any vote in @votes { vote.lands_at == result }

  @votes.map(vote => vote.lands_at).max() else panic("you always vote")
}

pub fn all_votes(bleats: [Bleat]) -> List<Vote> {
  claim every dog: Dog? {
    result.count(vote => vote.dog == dog)
      == bleats.sum(bleat => bleat.votes.count(vote => vote.dog == dog))
  }

  bleats.flat_map(bleat => bleat.votes)
}

// Pass none to count the spoiled votes.
pub fn votes_for(votes: [Vote], dog: Dog?) -> Size {
  claim result == votes.filter(vote => vote.dog == dog).size

  votes.count(vote => vote.dog == dog)
}

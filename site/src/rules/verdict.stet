// What a count of the votes decides.
import ./bleat { Bleat, Vote, votes_for }
import ./dog { Dog }

// A caretaker came first but fell short of the quota. In a hung election nobody came first.
pub type Verdict = mandate(Dog) | caretaker(Dog) | hung

pub fn Verdict.winner(self) -> Dog? {
  claim every dog: Dog {
    (result == dog) == (self == :mandate(dog) or self == :caretaker(dog))
  }

  match self {
    :mandate(dog) | :caretaker(dog) => dog
    :hung => none
  }
}

pub spec fn leads(votes: [Vote], dog: Dog) -> Bool {
  every rival: Dog {
    rival == dog or votes_for(votes, rival) < votes_for(votes, dog)
  }
}

fn leader(votes: [Vote]) -> Dog? {
  claim every dog: Dog { (result == dog) == leads(votes, dog) }

  Dog.all.first_where(dog => {
    Dog.all.all(rival => rival == dog or votes_for(votes, rival) < votes_for(votes, dog))
  })
}

pub fn judge(votes: [Vote], quota: Int) -> Verdict {
  claim every dog: Dog {
    (result == :mandate(dog)) == (leads(votes, dog) and votes_for(votes, dog) >= quota)
  }

  // No dog takes office over one with as many votes, and no dog that leads is kept out.
  claim every dog: Dog { (result.winner() == dog) == leads(votes, dog) }

  first = leader(votes) else return :hung
  if votes_for(votes, first) >= quota { :mandate(first) } else { :caretaker(first) }
}

// Who would have a mandate, if one more bleat were added to the votes that are in. The band, "Now!"
// and the recount all ask this, and each has claims of its own about the answer.
pub fn mandate_after(votes_in: [Vote], bleat: Bleat, quota: Int) -> Dog? {
  claim every dog: Dog {
    (result == dog)
      == (total(votes_in, bleat, dog) >= quota and every rival: Dog {
        rival == dog or total(votes_in, bleat, rival) < total(votes_in, bleat, dog)
      })
  }

  votes = votes_in + bleat.votes
  prove every dog: Dog { votes_for(votes, dog) == total(votes_in, bleat, dog) }
  if judge(votes, quota) is :mandate(dog) { dog } else { none }
}

pub spec fn total(votes_in: [Vote], bleat: Bleat, dog: Dog) -> Int {
  votes_in.count(vote => vote.dog == dog) + bleat.votes.count(vote => vote.dog == dog)
}

// The help that a player gets at first, and again after losing.
import ./career { Career }
import ./dog { Dog }
import ./election { Election, tick }
import ./parade { changeover }
import ./poll { Poll }
import ./verdict { judge }

// A marker on the track shows where your dog should be. A prompt also says when to press.
pub type Help = unaided | marker | prompt

pub fn help_for(career: Career) -> Help {
  if career.venue() == :paddock or career.setbacks >= 2 { return :prompt }
  if career.venue() is :farmyard | :parish or career.setbacks == 1 { :marker } else { :unaided }
}

// The least and the most time before a dog's turn at which it's worth bleating. That's the second
// that follows its cue, since echoes can make a rule of thumb wrong.
pub fn marked_stretch(election: Election, dog: Dog) -> (Int, Int) {
  (parade, place) = (election.parade, Int(dog))
  most = parade.lap() - parade.since_turn(place, election.cues[place] * tick)
  (max(changeover, most - 1000), most)
}

const reaction_time = 300

// Whether a bleat would win both now and by the time that a person can react.
pub fn is_the_moment(poll: Poll, backed: Dog) -> Bool {
  [0, reaction_time].all(late => {
    votes = poll.votes() + poll.election.bleat_at(poll.clock + late).votes
    judge(votes, poll.election.venue.quota) == :mandate(backed)
  })
}

// The state of the game, and all that can change it.
import ./rules/dog { Dog }
import ./rules/election { Election }
import ./rules/poll { Poll }

pub var poll = Poll(Election(:paddock, none))
pub var backed = Dog.collie

pub live votes = @poll.votes()
pub live can_bleat = @poll.can_bleat()

// Your first bleat commits you, or you could simply back whoever was winning.
pub live can_choose = @poll.breaths_spent() == 0

pub fn bleat() { @poll.bleat() }

pub fn back(dog: Dog) {
  if @can_choose { @backed = dog }
}

pub fn advance(elapsed: Size) { @poll.advance(elapsed) }

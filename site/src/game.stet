// The state of the game, and all that can change it.
import ./rules/dog { Dog }
import ./rules/election { Election }
import ./rules/poll { Poll }

pub var poll = Poll(Election(:paddock, none))
pub var backed = Dog.collie

pub fn advance(elapsed: Size) { @poll.advance(elapsed) }

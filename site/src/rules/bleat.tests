import ./voice { Kind, Rhythm, voice_at }

fn sheep(up_for: Int) -> Kind { :sheep(Rhythm { period: 1000, rises_at: 0, up_for }) }

const two_dogs = Parade { dogs: [:collie, :puppy], turn: 3400 }

test "a vote from behind you lands later, and can go to the next dog" {
  voices = [
    voice_at(0, :you), voice_at(100, sheep(1000)), voice_at(-100, sheep(1000)),
    voice_at(-50, sheep(1000)),
  ]
  expect Bleat(voices, two_dogs, 0).votes == [
    Vote { voter: 0, lands_at: 2800, dog: Dog.collie },
    Vote { voter: 1, lands_at: 2800, dog: Dog.collie },
    Vote { voter: 2, lands_at: 3600, dog: Dog.puppy },
    Vote { voter: 3, lands_at: 3200, dog: none },
  ]
}

test "barns and grazing sheep have no vote, and an echo gives nobody a second one" {
  voices = [
    voice_at(0, :you), voice_at(30, :barn), voice_at(60, sheep(0)), voice_at(90, sheep(1000)),
    voice_at(10, :dome),
  ]
  expect Bleat(voices, two_dogs, 0).votes.map(vote => vote.voter) == [0, 3]
}

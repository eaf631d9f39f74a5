// The candidates take turns on the rock, round and round.
import ./dog { Dog }

// At the end of each turn the rock is bare for this long, while one dog leaves and the next comes.
pub const changeover = 400

pub data Parade { dogs: List<Dog>, turn: Int } where dogs.size > 0 and turn > changeover

pub fn Parade.lap(self) -> Int { @turn * @dogs.size }

// How long it is since the dog at this place in the parade last took the rock.
pub fn Parade.since_turn(self, place: Int, time: Int) -> Int {
  (time - place * @turn).floor_mod(@lap())
}

pub fn Parade.until_turn(self, place: Int, time: Int) -> Int { @lap() - @since_turn(place, time) }

pub fn Parade.standing(self, time: Int) -> Dog? {
  claim if result is some(dog) { @dogs.has(dog) }

  // The dogs stand in their order, lap after lap, and each leaves 0.4 s before its turn ends.
  spec into_lap = time.floor_mod(@turn * @dogs.size)
  claim every place, dog in @dogs {
    into_turn = into_lap - place * @turn
    if 0 <= into_turn < @turn {
      if into_turn < @turn - 400 { result == dog } else { result is none }
    }
  }

  for place, dog in @dogs {
    spec into_turn = into_lap - place * @turn
    prove (time - place * @turn).floor_mod(@turn * @dogs.size)
      == into_turn + (if into_turn < 0 { @turn * @dogs.size } else { 0 })
    if @since_turn(place, time) < @turn - changeover { return dog }
  }

  none
}

test "each dog stands in turn, with a bare rock between them" {
  parade = Parade { dogs: [:collie, :puppy, :poodle], turn: 2000 }
  expect [0, 1599, 6000].all(time => parade.standing(time) == Dog.collie)
  expect [2000, 3599].all(time => parade.standing(time) == Dog.puppy)
  expect [4000, 11_599].all(time => parade.standing(time) == Dog.poodle)
  expect [1600, 1999, 5999].all(time => parade.standing(time) is none)
}

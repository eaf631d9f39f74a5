// A career that has carried this many venues, at a breath each. They were all for `dog`, or else
// each was for the dog that you're given there.
pub fn carrying(venues: Size, dog: Dog? = none) -> Career {
  Career {
    mandates: List.filled_by(venues, i => Mandate { dog: dog else Dog.all[i % 5], breaths: 1 }),
  }
}

test "a rival or a caretaker takes office, but the flock stays where it is" {
  var career = Career {}
  career.record(:mandate(:puppy), :collie, 1)
  expect career.incumbent == Dog.puppy
  career.record(:caretaker(:collie), :collie, 3)
  career.record(:hung, :collie, 3)
  expect career == Career { incumbent: Dog.collie, breaths: 7, setbacks: 3 }
  career.record(:mandate(:collie), :collie, 2)
  expect career.venue() == :farmyard and career.setbacks == 0
  expect career.mandates == [Mandate { dog: :collie, breaths: 9 }]
}

test "following the favorites elects every dog on the way to parliament" {
  var career = Career {}
  while not career.is_complete() {
    dog = career.favorite()
    career.record(:mandate(dog), dog, 1)
  }

  expect career.mandates.map(mandate => mandate.dog) == Dog.all[..] + [Dog.collie]
  expect career.total_breaths() == 6 and career.venue() == :parliament

  // Later winners still take office, and the score stands.
  career.record(:mandate(:puppy), :puppy, 2)
  expect career.incumbent == Dog.puppy and career.total_breaths() == 6
}

test "only a mandate for your dog, after the one that raised the dome, is a further term" {
  var career = carrying(5, dog: Dog.puppy)
  var seen = List<(Size, Int)>()
  yours = Verdict.mandate(:collie)
  for verdict in [yours, yours, :mandate(:puppy), :caretaker(:collie), :hung, yours] {
    career.record(verdict, :collie, 1)
    seen.push((career.further_terms, career.quota()))
  }

  expect seen == [(0, 48), (1, 50), (1, 50), (1, 50), (1, 50), (2, 52)]
  expect career.total_breaths() == 6
}

test "the quota stops at 60, and the terms go on counting" {
  var career = carrying(6, dog: Dog.puppy)
  var quotas = List<Int>()
  for _ in 0..8 {
    career.record(:mandate(:collie), :collie, 3)
    quotas.push(career.quota())
  }

  expect quotas == [50, 52, 54, 56, 58, 60, 60, 60] and career.further_terms == 8
}

test "a rival or a caretaker takes office, but the flock stays where it is" {
  var career = Career {}
  career.record(:mandate(:puppy), :collie, 1)
  expect career.incumbent == Dog.puppy
  career.record(:caretaker(:collie), :collie, 3)
  career.record(:hung, :collie, 3)
  expect career == Career { incumbent: Dog.collie, breaths: 7, setbacks: 3 }
  career.record(:mandate(:collie), :collie, 2)
  expect career.venue() == :farmyard and career.setbacks == 0
  expect career.mandates == [Mandate { dog: :collie, breaths: 9 }]
}

test "following the favorites elects every dog on the way to parliament" {
  var career = Career {}
  while not career.is_complete() {
    dog = career.favorite()
    career.record(:mandate(dog), dog, 1)
  }

  expect career.mandates.map(mandate => mandate.dog) == Dog.all[..] + [Dog.collie]
  expect career.total_breaths() == 6 and career.venue() == :parliament

  // Later winners still take office, and the score stands.
  career.record(:mandate(:puppy), :puppy, 2)
  expect career.incumbent == Dog.puppy and career.total_breaths() == 6
}

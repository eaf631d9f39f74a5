fn cast(dogs: [Dog?]) -> List<Vote> { dogs.map(dog => Vote { voter: 0, lands_at: 0, dog }) }

expect judge(cast([Dog.puppy, Dog.collie, Dog.puppy]), 2) == :mandate(:puppy)
expect judge(cast([Dog.puppy, Dog.collie, Dog.puppy]), 3) == :caretaker(:puppy)
expect judge(cast([none, none, Dog.poodle]), 2) == :caretaker(:poodle)
expect judge(cast([Dog.puppy, Dog.collie]), 1) == :hung
expect judge(cast([none]), 1) == :hung
expect judge([], 0) == :hung

test "one more bleat is judged together with the votes that are in" {
  bleat = Bleat { start: 0, cries: [], votes: cast([Dog.collie, Dog.collie, none]) }
  expect mandate_after([], bleat, 2) == Dog.collie and mandate_after([], bleat, 3) is none
  expect mandate_after(cast([Dog.collie]), bleat, 3) == Dog.collie
  expect mandate_after(cast([Dog.puppy, Dog.puppy]), bleat, 2) is none
  expect mandate_after(cast([Dog.puppy, Dog.puppy, Dog.puppy]), bleat, 2) == Dog.puppy
}

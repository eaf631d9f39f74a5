fn cast(dogs: [Dog?]) -> List<Vote> { dogs.map(dog => Vote { voter: 0, lands_at: 0, dog }) }

expect judge(cast([Dog.puppy, Dog.collie, Dog.puppy]), 2) == :mandate(:puppy)
expect judge(cast([Dog.puppy, Dog.collie, Dog.puppy]), 3) == :caretaker(:puppy)
expect judge(cast([none, none, Dog.poodle]), 2) == :caretaker(:poodle)
expect judge(cast([Dog.puppy, Dog.collie]), 1) == :hung
expect judge(cast([none]), 1) == :hung
expect judge([], 0) == :hung

test "every formation has the whole flock on the field, and no sheep on top of another" (
  dog: Dog?,
  venue: Venue,
) {
  flock = places(dog, venue)
  expect flock.size == venue.sheep
  for i, place in flock {
    expect place.length() <= radius + 10.0
    expect flock[..i].all(other => (other - place).length() > 18.0)
  }
}

test "the collie builds concentric rings, with you in the middle" {
  distances = places(Dog.collie, :parish).map(place => place.length().round().to_int_clamped())
  expect distances[0] == 0
  expect Set.of(distances) == Set.of([0, 90, 180, 270])
}

test "the old dog leaves a gap in the middle that's wider than a cry can cross" (venue: Venue) {
  expect places(Dog.old_dog, venue).all(place => 2.0 * place.length() > F64(venue.earshot))
}

test "the puppy's sheep wind outward, always turning the same way" (venue: Venue) {
  outward = places(Dog.puppy, venue).sorted_by(place => place.length())
  for i in 1..outward.size {
    expect 0.0 < (outward[i].angle() - outward[i - 1].angle()).floor_mod(tau) < pi
  }
}

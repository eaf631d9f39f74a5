fn after_a_bleat_at(time: Size, backed: Dog) -> Text {
  var poll = Poll(Election(:paddock, none))
  poll.advance(time)
  poll.bleat()
  poll.advance(10_000)
  commentary(poll, backed)
}

// At 4 s your neighbors' heads are dropping. At 13.8 s the votes straddle a changeover.
expect after_a_bleat_at(4000, :puppy)
  == "The cry died in the grass after 3 sheep. The Puppy needs 11 more."

expect after_a_bleat_at(13_800, :collie)
  == "26 sheep cried, but only 6 found your dog on the rock. The Collie needs 8 more."

expect after_a_bleat_at(13_800, :old_dog)
  == "26 sheep cried, but none found your dog on the rock. The Old Dog needs 14 more."

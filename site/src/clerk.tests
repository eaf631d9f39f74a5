import ./rules/career { carrying }
import ./rules/clock { tick }
import ./rules/ground { middle, travel_time }
import ./rules/sitting { Sitting }

fn after_a_bleat_at(time: Size, backed: Dog) -> Text {
  var poll = Poll(Election(:paddock, none))
  poll.advance(time)
  poll.bleat()
  poll.advance(10_000)
  commentary(poll, backed)
}

// At 4 s your neighbors' heads are dropping. At 13.8 s the votes straddle a changeover.
expect after_a_bleat_at(4000, :puppy)
  == "The cry died in the grass after 3 sheep. The Puppy needs 11 more."

expect after_a_bleat_at(13_800, :collie)
  == "26 sheep cried, but only 6 found your dog on the rock. The Collie needs 8 more."

expect after_a_bleat_at(13_800, :old_dog)
  == "26 sheep cried, but none found your dog on the rock. The Old Dog needs 14 more."

expect early_or_late(:early(20)) == "You were 2.0s early."
  and early_or_late(:late(1)) == "You were 0.1s late."

test "a tie above the quota keeps the poll open, and your dog has to beat it" {
  rings = Poll(Election(:paddock, Dog.collie))
  poll = rings.after_bleat().after(20_620).after_bleat().after(10_000)
  expect Dog.all[..3].map(dog => votes_for(poll.votes(), dog)) == [0, 16, 16] and poll.can_bleat()
  expect commentary(poll, :puppy).ends_with("The Puppy needs 1 more.")
  expect commentary(poll, :collie).ends_with("The Collie needs 17 more.")
}

test "under the old dog, the clerk says that the dome is closed" {
  expect commentary(Poll(Election(:parliament, Dog.old_dog)), :collie)
    == "Win the Collie 48 votes. The dome is closed, since no cry can get to the middle."
}

expect commentary(Poll(Election(:parliament, Dog.collie)), :collie)
  == "Win the Collie 48 votes. A cry that gets to the middle comes back off the dome to everyone, 1.5s later."

test "the dome does what the clerk promises, in every formation" {
  election = Election(:parliament, Dog.all.get(each(0..=Dog.all.size))).raised_to(each(48, 60))
  dome = election.voices.find_where(voice => voice.kind == :dome) else panic("it has no dome")
  var stirred = 0
  for time in 0..2600 by 5 * tick {
    cries = election.bleat_at(time).cries
    rung_at = cries[dome]?.heard_at else continue
    for i, sheep in election.voices[..election.venue.sheep] {
      echo_at = rung_at + 1500 + travel_time(middle, sheep.place)
      if sheep.is_listening(echo_at) { expect cries[i] is some(cry) and cry.heard_at <= echo_at }
      if cries[i] is some(cry) and cry.from == dome {
        expect cry.heard_at == echo_at
        stirred += 1
      }
    }
  }

  said = commentary(Poll(election), :collie)
  expect said.ends_with("off the dome to everyone, 1.5s later.") == (stirred > 0)
  expect said.contains("The dome is closed") == (stirred == 0)

  // The old dog's gap in the middle is too wide for any cry to get there.
  expect (stirred == 0) == (election.incumbent == Dog.old_dog)
}

test "a cry that's short of a raised quota died in the grass, though it would have made 48" {
  huddles = Poll(Election(:parliament, Dog.old_dog).raised_to(60))
  expect commentary(huddles.after_bleat().after(20_000), :collie)
    .starts_with("The cry died in the grass after 56 sheep.")
}

// The bleats of a new game, and the two lines of the stamp that they lead to.
pub fn each_stamp() -> (List<Duration>, Text, Text) {
  each<(List<Duration>, Text, Text)>(
    ([6400ms], "THE BAAS HAVE IT", "COLLIE ELECTED · 26 VOTES"),
    ([2900ms], "WRONG DOG", "PUPPY ELECTED · 26 VOTES"),
    ([1200ms, 8800ms, 15_800ms], "CARETAKER ONLY", "OLD DOG ELECTED · 2 VOTES"),
    ([1200ms, 12s, 33_800ms], "A HUNG FLOCK", "REVISE AND RESUBMIT"),
  )
}

test "each kind of result has its own stamp" {
  (times, heading, small_print) = each_stamp()
  var poll = Poll(Election(:paddock, none)), now = 0s
  for time in times {
    poll = poll.after((time - now).ms()).after_bleat()
    now = time
  }

  poll.advance(20_000)
  stamp = declare(poll.verdict() else panic("the poll is still open"), poll, :collie)
  expect stamp.heading.upper_ascii() == heading and stamp.small_print.upper_ascii() == small_print
}

test "as each venue opens, you're told your dog, its quota and what's new there" {
  var sitting = Sitting(carrying(0))
  for expected in [
    "Win the Old Dog 20 votes. A barn has no vote, but it throws a cry back, a long way and a moment late.",
    "Win the Puppy 26 votes. More sheep now graze out of step, on principle. Bleat early in the wave.",
    "Win the Dachshund 33 votes. Match the delay on the drawing to the seconds on the track. Later votes trail yours.",
    "Win the Poodle 40 votes. The senators look up only briefly, and the dogs don't linger.",
  ] {
    sitting.advance((sitting.band?.first else panic("a first bleat has a band")) * tick)
    sitting.bleat()
    sitting.advance(20_000)
    sitting.hand_over()
    expect commentary(sitting.poll, sitting.backed) == expected
  }
}

import ./career { Mandate, carrying }
import ./clock { cycle, tick }
import ./election { band_start }
import ./venue { Venue }
import ./verdict { Verdict }

test "you can't switch to the dog that's winning, or to one that isn't standing" {
  var sitting = Sitting(Career {})
  sitting.back(:poodle)
  expect sitting.backed == :collie
  sitting.back(:old_dog)

  // This bleat is the puppy's. It's in the air, then half counted, and then declared.
  sitting.advance(2900)
  sitting.bleat()
  for wait in [0, 3800, 5000] {
    sitting.advance(wait)
    sitting.back(:puppy)
    expect sitting.backed == :old_dog and not sitting.can_choose()
  }

  expect sitting.career == Career { incumbent: Dog.puppy, breaths: 1, setbacks: 1 }
  sitting.hand_over()
  expect sitting.backed == :old_dog and sitting.can_choose()
}

test "a mandate is recorded once, however long the stamp stays up" {
  var sitting = Sitting(Career {})
  sitting.advance(6400)
  sitting.bleat()
  for _ in 0..5 { sitting.advance(9000) }
  sitting.hand_over()
  sitting.hand_over()
  expect sitting.career.mandates == [Mandate { dog: :collie, breaths: 1 }]
  expect sitting.poll.election.venue == :farmyard and sitting.backed == :old_dog
}

test "a further term raises the next poll's quota, and not its own or its recount's" {
  var sitting =
    Sitting(Career { ..carrying(6, dog: Dog.poodle), incumbent: Dog.dachshund, further_terms: 1 })
  sitting.back(:dachshund)
  sitting.advance(2500)
  sitting.bleat()
  sitting.advance(20_000)
  expect sitting.career.further_terms == 2 and sitting.poll.election.quota == 50
  expect sitting.poll.verdict() == Verdict.mandate(:dachshund)
  sitting.hand_over()
  expect sitting.poll.election.quota == 52 and sitting.recounts[0].election.quota == 50
  expect sitting.recounts[0].timing() == :won
}

type Step = back(Dog) | bleat | wait(u16) | play_out(u16) | bleat_on_a_band(u8) | hand_over

test "a career is the sum of the polls that closed, whatever is pressed" (steps: [Step; 24]) {
  set_time_limit(2m)
  check_against_a_plain_count(steps, 0)
}

test "so is one that has reached parliament, or raised the dome" (steps: [Step; 24]) {
  set_time_limit(5m)
  check_against_a_plain_count(steps, each(5, 6))
}

fn check_against_a_plain_count(steps: [Step], venues: Size) {
  var sitting = Sitting(carrying(venues, dog: Dog.poodle)), pledged = Dog.collie
  var breaths = venues, carried = List.filled(venues, Dog.poodle), incumbent: Dog? = none
  var terms = 0, quota = Venue.all[min(venues, 5)].quota
  var (bleated_in, backed_then) = (sitting.poll, Dog.collie)
  for step in steps {
    was_open = sitting.poll.verdict() is none
    if sitting.poll.breaths_spent() == 0 { pledged = sitting.backed }
    match step {
      :back(dog) => sitting.back(dog)
      :bleat => sitting.bleat()
      :wait(time) => sitting.advance(time)
      :play_out(ticks) => {
        sitting.advance(Int(ticks) * tick)
        sitting.bleat()
        sitting.advance(20_000)
      }
      :bleat_on_a_band(place) => {
        election = copy sitting.poll.election
        start = band_start(election, Dog.all[place % election.venue.dogs])
        sitting.advance((start - sitting.poll.clock).floor_mod(cycle(election.parade)))
        sitting.bleat()
        sitting.advance(20_000)
      }
      :hand_over => {
        sitting.hand_over()
        if not was_open {
          quota = min(Venue.all[min(carried.size, 5)].quota + 2 * terms, 60)
        }
      }
    }

    if was_open and sitting.poll.verdict() is some(verdict) {
      if verdict is :mandate(dog) | :caretaker(dog) { incumbent = dog }
      if carried.size < 6 {
        breaths += sitting.poll.counted.size
        if verdict == :mandate(pledged) { carried.push(pledged) }
      } else if verdict == :mandate(pledged) {
        terms += 1
      }
    }

    expect sitting.career.mandates.map(mandate => mandate.dog) == carried
    expect sitting.career.total_breaths() == breaths and sitting.career.incumbent == incumbent
    expect sitting.career.further_terms == terms and sitting.poll.election.quota == quota

    if not sitting.poll.counted.is_empty() { (bleated_in, backed_then) = (sitting.poll, pledged) }
    expect sitting.recounts.map(recount => recount.bleat) == bleated_in.counted
    for recount in sitting.recounts {
      expect recount.election == bleated_in.election and recount.backed == backed_then
    }
  }
}

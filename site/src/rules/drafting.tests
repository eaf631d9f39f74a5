import ./bleat { Bleat, votes_for }
import ./clock { cycle, tick }
import ./election { Election }
import ./parade { Parade }

fn with_heads_up_for(up_for: Int, voices: [Voice]) -> List<Voice> {
  voices.map(voice => {
    :sheep(rhythm) = voice.kind else return voice
    Voice { ..voice, kind: :sheep(Rhythm { ..rhythm, up_for }) }
  })
}

// Whether every dog gets this many votes from a bleat on each of 20 ticks in a row.
fn is_fair(voices: [Voice], parade: Parade, quota: Int) -> Bool {
  bleats = List.filled_by(cycle(parade) / tick, n => Bleat(voices, parade, n * tick))
  parade.dogs.all(dog => {
    (bleats.size - 19).any_below(n => {
      bleats[n..n + 20].all(bleat => votes_for(bleat.votes, dog) >= quota)
    })
  })
}

// Parliament's heads are usually up for 1.1 s. These are for the quotas from 50 to 60.
test "a raised quota keeps the same flock, whose heads stay up only as much longer as some dog needs" {
  set_time_limit(2m)
  (incumbent, times) = each(
    (Dog.collie, [1200, 1200, 1400, 1600, 1600, 1800]),
    (Dog.old_dog, [1100, 1100, 1100, 1100, 1100, 1100]),
    (Dog.puppy, [1100, 1100, 1100, 1200, 1200, 1300]),
    (Dog.dachshund, [1100, 1100, 1100, 1100, 1100, 1100]),
    (Dog.poodle, [1100, 1400, 1400, 1500, 1700, 2000]),
  )
  usual = Election(:parliament, incumbent)
  for i, up_for in times {
    raised = usual.raised_to(50 + 2 * i)
    expect raised.quota == 50 + 2 * i and raised.voices == with_heads_up_for(up_for, usual.voices)
    expect is_fair(raised.voices, raised.parade, raised.quota)
    if up_for > 1100 {
      expect not is_fair(with_heads_up_for(up_for - 100, usual.voices), usual.parade, raised.quota)
    }
  }
}

// A poll's clock, which goes by in ticks and comes round in a cycle.
import ./parade { Parade }

// A bleat starts on a tick, which is this many milliseconds, so there are few enough to try.
pub const tick = 20

// After two laps of the parade, the dogs and the heads are all back where they began.
pub fn cycle(parade: Parade) -> Int {
  // The claims about a missed chance use this as their bound, so it has to be two laps.
  claim result == 2 * parade.turn * parade.dogs.size

  2 * parade.lap()
}

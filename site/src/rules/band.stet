// A band is an unbroken run of moments at which a bleat would win a dog its mandate. fairness.stet
// finds each dog's usual one, shrinking.stet shrinks it as the votes come in, and coaching.stet
// says when it's lit.
import ./clock { cycle, tick }
import ./dog { Dog }
import ./parade { Parade }

// It covers `span` ticks from the `first`.
pub data Band { first: Int, span: Int }

// A band is no use unless a person can hit it, so it has to last this many ticks, or 0.4 s.
pub const shortest_band = 20

// How long the dog has to wait for its turn on the rock, as it steps onto the band.
pub fn Band.longest_wait(self, parade: Parade, dog: Dog) -> Int {
  parade.until_turn(Int(dog), @first * tick)
}

// The same, as it steps off.
pub fn Band.shortest_wait(self, parade: Parade, dog: Dog) -> Int {
  @longest_wait(parade, dog) - @span * tick
}

// Whether the band leads up to the dog's next turn. It does on every other lap, since the heads
// differ between the two.
pub fn Band.is_on_this_lap(self, parade: Parade, dog: Dog, time: Int) -> Bool {
  next_turn = time + parade.until_turn(Int(dog), time)
  (next_turn - (@first * tick + @longest_wait(parade, dog))) % cycle(parade) == 0
}

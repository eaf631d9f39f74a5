// The rise from the paddock to parliament.
import json { Json }
import ./dog { Dog }
import ./venue { Venue }
import ./verdict { Verdict }

// A venue that you carried, and all the breaths that it took.
pub data Mandate { dog: Dog, breaths: Size }
pub Mandate is Json

// `breaths` and `setbacks` are those of the elections that you've lost at the present venue.
pub data Career {
  mandates: List<Mandate> = [],
  incumbent: Dog? = none,
  breaths: Size = 0,
  setbacks: Size = 0,
} where mandates.size <= Venue.all.size

pub Career is Json

pub fn Career.is_complete(self) -> Bool { @mandates.size == Venue.all.size }
pub fn Career.venue(self) -> Venue { Venue.all.get(@mandates.size) else :parliament }
pub fn Career.total_breaths(self) -> Int { @mandates.sum(mandate => mandate.breaths) + @breaths }

// Whoever wins takes office, but the flock only rises on a mandate for the dog that you backed.
pub fn Career.record(edit self, verdict: Verdict, backed: Dog, breaths: Size) {
  require not @is_complete()
  claim @incumbent == if verdict == :hung { old @incumbent } else { verdict.winner() }
  claim @mandates.size == old @mandates.size + (if verdict == :mandate(backed) { 1 } else { 0 })
  claim @total_breaths() == old @total_breaths() + breaths

  if verdict.winner() is some(winner) { @incumbent = winner }
  @breaths += breaths
  if verdict == :mandate(backed) {
    @mandates.push(Mandate { dog: backed, breaths: @breaths })
    (@breaths, @setbacks) = (0, 0)
  } else {
    @setbacks += 1
  }
}

// Unless you choose, you back the candidate with the fewest mandates, so that each has its day.
pub fn Career.favorite(self) -> Dog {
  @venue().parade().dogs.min_by(dog => @mandates.count(mandate => mandate.dog == dog))
    else panic("a parade has dogs")
}

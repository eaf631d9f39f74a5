// The rise from the paddock to parliament.
import json { Json }
import ./dog { Dog }
import ./venue { Venue }
import ./verdict { Verdict }

// Each further term adds this many votes to parliament's quota, up to the highest.
const quota_step = 2
const highest_quota = 60

// A venue that you carried, and all the breaths that it took.
pub data Mandate { dog: Dog, breaths: Size }
pub Mandate is Json

// `setbacks` counts the elections lost since your last win, and `breaths` is what they add to the
// score. `further_terms` counts the mandates that you've won since the dome went up.
pub data Career {
  mandates: List<Mandate> = [],
  incumbent: Dog? = none,
  breaths: Size = 0,
  setbacks: Size = 0,
  further_terms: Size = 0,
} where mandates.size <= Venue.all.size

pub Career is Json

pub fn Career.is_complete(self) -> Bool {
  claim result == (@mandates.size == 6)

  @mandates.size == Venue.all.size
}

pub fn Career.venue(self) -> Venue {
  claim Int(result) == min(@mandates.size, 5)

  Venue.all.get(@mandates.size) else :parliament
}

// The quota of the next election to open.
pub fn Career.quota(self) -> Int {
  claim result == if @mandates.size < 6 { @venue().quota } else { min(48 + 2 * @further_terms, 60) }

  usual = @venue().quota
  if @is_complete() { min(usual + quota_step * @further_terms, highest_quota) } else { usual }
}

pub fn Career.total_breaths(self) -> Int { @mandates.sum(mandate => mandate.breaths) + @breaths }

// Whoever wins takes office, but the flock only rises on a mandate for the dog that you backed.
// Parliament goes on sitting once the career is complete, and that doesn't change the score.
pub fn Career.record(edit self, verdict: Verdict, backed: Dog, breaths: Size) {
  spec rises = verdict == :mandate(backed) and not old @is_complete()
  claim @incumbent == if verdict == :hung { old @incumbent } else { verdict.winner() }
  claim @mandates.size == old @mandates.size + (if rises { 1 } else { 0 })
  claim @mandates[..old @mandates.size] == old @mandates
  claim if rises { @mandates.last()?.dog == backed }
  claim @total_breaths() == old @total_breaths() + (if old @is_complete() { 0 } else { breaths })

  // The mandate that raises the dome isn't a further term, and no result takes one away.
  claim @further_terms
    == old @further_terms + Int(verdict == :mandate(backed) and old @mandates.size == 6)

  // Every loss brings help nearer, until you next win.
  claim @setbacks == if verdict == :mandate(backed) { 0 } else { old @setbacks + 1 }

  if verdict.winner() is some(winner) { @incumbent = winner }
  @setbacks = if verdict == :mandate(backed) { 0 } else { @setbacks + 1 }
  if @is_complete() {
    if verdict == :mandate(backed) { @further_terms += 1 }
    return
  }

  @breaths += breaths
  if verdict == :mandate(backed) {
    @mandates.push(Mandate { dog: backed, breaths: @breaths })
    @breaths = 0
  }
}

pub fn Career.after(take self, verdict: Verdict, backed: Dog, breaths: Size) -> Career {
  @record(verdict, backed, breaths)
  self
}

// Unless you choose, you back the candidate with the fewest mandates, so that each has its day.
pub fn Career.favorite(self) -> Dog {
  claim @venue().parade().dogs.has(result)

  @venue().parade().dogs.min_by(dog => @mandates.count(mandate => mandate.dog == dog))
    else panic("a parade has dogs")
}

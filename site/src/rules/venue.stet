// The six seats of government, from the paddock to the domed parliament.
import ./dog { Dog }
import ./ground { Point, flock_radius, middle }
import ./parade { Parade }
import ./voice { Period, Voice }

pub table Venue | title: Str     | sheep: Size | quota: Int | earshot: Int | dogs: Size | barns: Size {
  paddock       | "Paddock"      | 26          | 14         | 145          | 3          | 0
  farmyard      | "Farmyard"     | 36          | 20         | 122          | 3          | 1
  parish        | "Parish Hall"  | 46          | 26         | 108          | 4          | 2
  county        | "County Court" | 56          | 33         | 100          | 5          | 3
  senate        | "Senate"       | 66          | 40         | 92           | 5          | 4
  parliament    | "Parliament"   | 78          | 48         | 86           | 5          | 4
}

// `turn` is each dog's time at the rock. Once a `period`, each head comes up for `up_for`. `rebels`
// is the percentage of sheep who lift theirs when they please, and not when the formation says.
pub data Tempo { turn: Int, period: Period, up_for: Int, rebels: Int }

pub table tempo(venue: Venue) -> Tempo {
  :paddock    => Tempo { turn: 3000, period: 3600, up_for: 1800, rebels: 0 }
  :farmyard   => Tempo { turn: 2800, period: 3360, up_for: 1550, rebels: 10 }
  :parish     => Tempo { turn: 2800, period: 3200, up_for: 1400, rebels: 14 }
  :county     => Tempo { turn: 2520, period: 2800, up_for: 1200, rebels: 17 }
  :senate     => Tempo { turn: 2430, period: 2700, up_for: 1150, rebels: 20 }
  :parliament => Tempo { turn: 2340, period: 2600, up_for: 1100, rebels: 22 }
}

// The dogs parade in the order of their table, so `Int(dog)` is a dog's place.
pub fn Venue.parade(self) -> Parade { Parade { dogs: Dog.all[..@dogs], turn: tempo(self).turn } }

const barn_sites = [
  Point { x: 245, y: -235 },
  Point { x: -245, y: 235 },
  Point { x: -245, y: -235 },
  Point { x: 245, y: 235 },
]

pub fn Venue.buildings(self) -> List<Voice> {
  var built = barn_sites[..@barns].map(place => Voice { place, kind: :barn, reach: 240 })
  if self == :parliament {
    built.push(Voice { place: middle, kind: :dome, reach: flock_radius + 25 })
  }

  built
}

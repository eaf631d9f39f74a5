import ./election { band_start, each_election }
import ./model { slow_marks }
import ./venue { Venue }
import ./voice { Kind, Rhythm, in_a_row }

fn key(election: Election, time: Int) -> List<Size> {
  found = marks(election, time, :collie)
  Mark.all.map(mark => found.count(other => other == mark))
}

test "the keys of some bleats in the paddock" {
  paddock = Election(:paddock, none)
  expect key(paddock, 7500) == [2, 0, 3, 6, 15]
  expect key(paddock, 7400) == [11, 0, 4, 9, 2]
  expect key(paddock, 7300) == [17, 0, 1, 7, 1]
  expect key(paddock, 13_600) == [0, 18, 8, 0, 0]
  expect key(paddock, 13_800) == [6, 10, 10, 0, 0]
  expect key(paddock, 1000) == [0, 1, 0, 5, 20]
  expect key(paddock, 6400) == [26, 0, 0, 0, 0]
}

test "parliament's buildings have no mark" {
  parliament = Election(:parliament, Dog.collie)
  expect key(parliament, 8700) == [20, 40, 16, 2, 0]
  expect marks(parliament, 8700, :collie)[78..] == [none, none, none, none, none]
}

test "a grazer that only an echo came to was grazing, and the sheep beyond it was never reached" {
  grazer = Kind.sheep(Rhythm { period: 1000, rises_at: 0, up_for: 0 })
  row = in_a_row([:you, :barn, grazer, grazer])
  bleat = Bleat(row, Venue.paddock.parade(), 300)
  expect List.filled_by(4, i => mark_of(row, bleat, :old_dog, i))
    == [Mark.your_dog, none, Mark.grazing, Mark.unreached]
  expect first_sound(row, bleat, 2) == 300 + 400 + 350 + 400
}

test "in all 72 elections, winning and mistimed bleats have the plain model's marks" {
  set_time_limit(2m)
  election = each_election()
  for dog in election.parade.dogs {
    for late in [0, 700, 1200] {
      time = band_start(election, dog) + late
      expect marks(election, time, dog) == slow_marks(election.voices, election.parade, time, dog)
    }
  }
}

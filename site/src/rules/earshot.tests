import ./election { each_election }
import ./venue { Venue }
import ./voice { Kind, Rhythm, in_a_row }

test "in all 72 elections, the closed buildings are those that no bleat reaches" {
  set_time_limit(2m)
  election = each_election()
  bleats = List.filled_by(cycle(election.parade) / tick, n => election.bleat_at(n * tick))
  var sites = List<(Int, Int)>()
  for i, voice in election.voices {
    is_building = i >= election.venue.sheep
    expect election.closed[i] == (is_building and bleats.all(bleat => bleat.cries[i] is none))
    if election.closed[i] { sites.push((voice.place.x, voice.place.y)) }
  }

  match (election.venue, election.incumbent) {
    (:parliament, some(:old_dog)) => expect sites == [(245, -235), (245, 235), (0, 0)]
    (:senate, some(:old_dog)) => expect sites == [(-245, 235)]
    else => expect sites.is_empty()
  }
}

fn closed_in_a_row(kinds: [Kind]) -> List<Bool> {
  find_closed(in_a_row(kinds), Venue.paddock.parade())
}

// Its head is up for one tick of the paddock's cycle.
fn glancing_at(time: Int) -> Kind {
  :sheep(Rhythm { period: 18_000, rises_at: time, up_for: tick })
}

test "a barn in earshot is closed if the heads never let a cry through, and open if once they do" {
  start = each(0, 17_980)
  (lag, is_closed) = each((400, false), (420, true))
  expect closed_in_a_row([:you, glancing_at(start + 400), glancing_at(start + 400 + lag), :barn])
    == [false, false, false, is_closed]
}

test "a building that only another's echo reaches is open" {
  expect closed_in_a_row([:you, :dome, :barn]) == [false, false, false]
}

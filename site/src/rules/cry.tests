import ./ground { Point }
import ./voice { Kind, Rhythm }

fn at(x: Int, kind: Kind, y: Int = 0, reach: Int = 100) -> Voice {
  Voice { place: Point { x, y }, kind, reach }
}

fn up_between(from: Int, to: Int) -> Kind {
  :sheep(Rhythm { period: 10_000, rises_at: from, up_for: to - from })
}

const alert = up_between(0, 10_000)

fn times(voices: [Voice], start: Int) -> List<Int?> {
  spread(voices, start).map(cry => cry?.heard_at)
}

test "a cry goes from neighbor to neighbor, and stops at a gap" {
  line = [at(0, :you), at(100, alert), at(200, alert), at(301, alert)]
  expect times(line, 50) == [50, 450, 850, none]
}

test "what counts is whether the head is up when the sound arrives" {
  line = [at(0, :you), at(100, up_between(1000, 2000)), at(200, alert)]
  expect times(line, 599) == [599, none, none]
  expect times(line, 600) == [600, 1000, 1400]
  expect times(line, 1600) == [1600, none, none]
}

test "a sheep that grazed through one cry can take up a later one" {
  flock = [at(0, :you), at(60, up_between(300, 900)), at(30, alert, y: 40)]
  expect spread(flock, 0)[1] == Cry { heard_at: 400, from: 2 }
}

test "a barn hears at its wall, waits, and throws the cry across a gap" {
  yard = [at(0, :you), at(150, :barn, reach: 200), at(350, alert)]
  expect times(yard, 0) == [0, 600, 1750]
}

// Lets time pass a millisecond at a time, and looks at every sound that's in the air.
fn slow_times(voices: [Voice]) -> List<Int?> {
  var heard: List<Int?> = List.filled(voices.size, none)
  var in_the_air: List<(Int, Int)> = [(0, you)], now = 0
  while not in_the_air.is_empty() {
    for (due, i) in copy in_the_air {
      if due != now or heard[i] is not none or not voices[i].is_listening(now) { continue }
      heard[i] = now
      for j, other in voices {
        if is_in_earshot(voices[i], other) { in_the_air.push((arrival(voices[i], now, other), j)) }
      }
    }

    in_the_air.retain(((due, _)) => due > now)
    now += 1
  }

  heard
}

test "it agrees with letting the clock run" (others: [(u8, u8, u8); 9]) {
  var voices: List<Voice> = [at(60, :you, y: 60)]
  for (x, y, phase) in others {
    rhythm = Rhythm { period: 256, rises_at: phase, up_for: 150 }
    voices.push(at(x, if phase % 8 == 7 { :barn } else { :sheep(rhythm) }, y: y))
  }

  expect times(voices, 0) == slow_times(voices)
}

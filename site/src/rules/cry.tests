import ./model { slow_times }
import ./voice { Kind, Rhythm, in_a_row, voice_at }

fn up_between(from: Int, to: Int) -> Kind {
  :sheep(Rhythm { period: 10_000, rises_at: from, up_for: to - from })
}

const alert = up_between(0, 10_000)

fn times(voices: [Voice], start: Int) -> List<Int?> {
  spread(voices, start).map(cry => cry?.heard_at)
}

test "a cry goes from neighbor to neighbor, and stops at a gap" {
  line = [voice_at(0, :you), voice_at(100, alert), voice_at(200, alert), voice_at(301, alert)]
  expect times(line, 50) == [50, 450, 850, none]
}

test "what counts is whether the head is up when the sound arrives" {
  line = in_a_row([:you, up_between(1000, 2000), alert])
  expect times(line, 599) == [599, none, none]
  expect times(line, 600) == [600, 1000, 1400]
  expect times(line, 1600) == [1600, none, none]
}

test "a sheep that grazed through one cry can take up a later one" {
  flock = [voice_at(0, :you), voice_at(60, up_between(300, 900)), voice_at(30, alert, y: 40)]
  expect spread(flock, 0)[1] == Cry { heard_at: 400, from: 2 }
}

test "a barn hears at its wall, waits, and throws the cry across a gap" {
  yard = [voice_at(0, :you), voice_at(150, :barn, reach: 200), voice_at(350, alert)]
  expect times(yard, 0) == [0, 600, 1750]
}

test "the dome hears only at its middle, and gives a grazer a second chance 1.5 s later" {
  chamber = [
    voice_at(0, :you),
    voice_at(100, :dome, reach: 200),
    voice_at(-50, up_between(2000, 3000)),
  ]
  expect times(chamber, 0) == [0, 400, 2500]
  expect times([voice_at(0, :you), voice_at(101, :dome, reach: 200)], 0) == [0, none]
}

test "sheep on the same spot can't stir each other up" {
  expect times(
    [voice_at(0, :you), voice_at(0, alert), voice_at(500, alert), voice_at(500, alert)],
    0,
  ) == [0, 1, none, none]
}

test "it agrees with letting the clock run" (others: [(u8, u8, u8); 9], start: u16) {
  var voices: List<Voice> = [voice_at(60, :you, y: 60)]
  for (x, y, phase) in others {
    voices.push(match phase % 8 {
      6 => voice_at(x, :dome, y: y, reach: phase)
      7 => voice_at(x, :barn, y: y, reach: phase)
      else => voice_at(x, :sheep(Rhythm { period: 256, rises_at: phase, up_for: 150 }), y: y)
    })
  }

  expect times(voices, start) == slow_times(voices, start)
}

// Whatever can take up a cry: you, the other sheep, and the buildings that echo.
import ./ground { Point }

pub type Period = Int where it > 0

// A sheep lifts its head at `rises_at`, keeps it up for a while, and does so again every period.
pub data Rhythm { period: Period, rises_at: Int, up_for: Int }

pub fn Rhythm.since_rising(self, time: Int) -> Int { (time - @rises_at).floor_mod(@period) }

pub type Kind = you | sheep(Rhythm) | barn | dome

// `reach` is how far away a neighbor can be and still be stirred by this voice.
pub data Voice { place: Point, kind: Kind, reach: Int }

pub fn Voice.is_listening(self, time: Int) -> Bool {
  match @kind {
    :sheep(rhythm) => rhythm.since_rising(time) < rhythm.up_for
    else => true
  }
}

// Only the other sheep graze, and each has its head up for just the first part of every period.
pub proof fn heads_keep_their_rhythm(voice: Voice, time: Int, periods: Int) {
  claim if voice.kind is :sheep(rhythm) {
    rose = rhythm.rises_at + periods * rhythm.period
    if rose <= time < rose + rhythm.period {
      voice.is_listening(time) == (time < rose + rhythm.up_for)
    }
  } else {
    voice.is_listening(time)
  }
}

pub fn Voice.is_sheep(self) -> Bool { @kind is :you | :sheep(_) }

// The time between hearing a cry and passing it on.
pub table pause(kind: Kind) -> Size {
  :barn => 350
  :dome => 1500
  else  => 0
}

// A barn is wide, so a cry meets its wall this far from its middle.
pub table bulk(kind: Kind) -> Size {
  :barn => 50
  else  => 0
}

test "a head is up from the moment it rises, in every period" {
  rhythm = Rhythm { period: 1000, rises_at: 900, up_for: 300 }
  sheep = Voice { place: ground.middle, kind: :sheep(rhythm), reach: 0 }
  expect [-100, 0, 199, 900, 1199, 5900].all(time => sheep.is_listening(time))
  expect not [-101, 200, 899, 1200].any(time => sheep.is_listening(time))
}

// A slow, plain bleat, to compare the real one with. It calls none of the rules' functions and
// reads none of their constants, so that a slip in one of those can't change both.
import ./bleat { Vote }
import ./dog { Dog }
import ./ground { Point }
import ./mark { Mark }
import ./parade { Parade }
import ./voice { Voice }

// When each voice takes up the cry. This lets the clock run, and looks at every sound in the air.
pub fn slow_times(voices: [Voice], start: Int) -> List<Int?> {
  var heard: List<Int?> = List.filled(voices.size, none)
  var in_the_air: List<(Int, Int)> = [(start, 0)]
  while in_the_air.map(((due, _)) => due).min() is some(now) {
    for (due, i) in copy in_the_air {
      if due != now or heard[i] is not none or is_grazing(voices[i], now) { continue }
      heard[i] = now
      speaker = voices[i]
      held = match speaker.kind {
        :you | :sheep(_) => 0
        :barn => 350
        :dome => 1500
      }

      for j, listener in voices {
        wall = if listener.kind is :barn { 50.0 } else { 0.0 }
        if distance(speaker.place, listener.place) - wall > F64(speaker.reach) { continue }
        in_the_air.push((now + held + flight_time(speaker.place, listener.place), j))
      }
    }

    in_the_air.retain(((due, _)) => due > now)
  }

  heard
}

pub fn slow_votes(voices: [Voice], parade: Parade, start: Int) -> List<Vote> {
  var votes = List<Vote>()
  for voter, heard in slow_times(voices, start) {
    heard_at = heard else continue
    if voices[voter].kind is :barn | :dome { continue }
    lands_at = heard_at + flight_time(voices[voter].place, Point { x: 700, y: 0 })
    votes.push(Vote { voter, lands_at, dog: on_the_rock(parade, lands_at) })
  }

  votes
}

pub fn slow_marks(voices: [Voice], parade: Parade, start: Int, backed: Dog) -> List<Mark?> {
  var marks: List<Mark?> = List.filled(voices.size, Mark.unreached)
  for i, heard in slow_times(voices, start) {
    for j, listener in voices {
      is_near = distance(voices[i].place, listener.place) <= F64(voices[i].reach)
      if heard is not none and is_near { marks[j] = Mark.grazing }
      if listener.kind is :barn | :dome { marks[j] = none }
    }
  }

  for vote in slow_votes(voices, parade, start) {
    marks[vote.voter] = match vote.dog {
      some(dog) => if dog == backed { Mark.your_dog } else { Mark.rival }
      none => Mark.spoiled
    }
  }

  marks
}

fn distance(a: Point, b: Point) -> F64 { F64((a.x - b.x).pow(2) + (a.y - b.y).pow(2)).sqrt() }

fn flight_time(from: Point, to: Point) -> Int {
  max(1, 4 * distance(from, to).floor().to_int_clamped())
}

fn is_grazing(voice: Voice, time: Int) -> Bool {
  :sheep(rhythm) = voice.kind else return false
  var rose = rhythm.rises_at
  while rose <= time { rose += rhythm.period }
  while rose > time { rose -= rhythm.period }
  time >= rose + rhythm.up_for
}

fn on_the_rock(parade: Parade, time: Int) -> Dog? {
  if time % parade.turn >= parade.turn - 400 { return none }
  parade.dogs[time / parade.turn % parade.dogs.size]
}

// How one bleat spreads through the flock.
import ./ground { is_within, travel_time }
import ./voice { Voice, bulk, pause }

// You are the first of the voices.
pub const you = 0

// When a voice took up the cry, and which voice it had it from.
pub data Cry { heard_at: Int, from: Size }

pub fn is_in_earshot(speaker: Voice, listener: Voice) -> Bool {
  is_within(speaker.place, listener.place, speaker.reach + bulk(listener.kind))
}

// When a cry that the speaker heard at `heard_at` gets to the listener.
pub fn arrival(speaker: Voice, heard_at: Int, listener: Voice) -> Int {
  claim result > heard_at

  heard_at + pause(speaker.kind) + travel_time(speaker.place, listener.place)
}

// The claims below call the two functions above. So these lemmas say what those have to give, in
// figures that the code doesn't share.
pub proof fn earshot_is_the_speakers_reach(speaker: Voice, listener: Voice) {
  spec across = speaker.place.x - listener.place.x
  spec down = speaker.place.y - listener.place.y
  spec range = speaker.reach + (if listener.kind is :barn { 50 } else { 0 })
  claim is_in_earshot(speaker, listener) == (across * across + down * down <= range * range)
}

pub proof fn only_buildings_hold_a_cry(speaker: Voice, heard_at: Int, listener: Voice) {
  spec held = match speaker.kind {
    :you | :sheep(_) => 0
    :barn => 350
    :dome => 1500
  }

  claim arrival(speaker, heard_at, listener)
    == heard_at + held + travel_time(speaker.place, listener.place)
}

// The listener had this cry from a neighbor who cried earlier, and was listening when it came.
// Each link goes back in time, so following them always ends at you.
pub spec fn really_reached(voices: [Voice], cries: [Cry?], listener: Int) -> Bool {
  cries[listener] is some(cry)
    and cry.from < voices.size
    and cries[cry.from] is some(source)
    and source.heard_at < cry.heard_at
    and is_in_earshot(voices[cry.from], voices[listener])
    and cry.heard_at == arrival(voices[cry.from], source.heard_at, voices[listener])
    and voices[listener].is_listening(cry.heard_at)
}

// If the speaker's cry finds the listener with its head up, the listener has cried by then.
spec fn is_passed_on(voices: [Voice], cries: [Cry?], speaker: Int, listener: Int) -> Bool {
  source = cries[speaker] else return true
  if not is_in_earshot(voices[speaker], voices[listener]) { return true }
  time = arrival(voices[speaker], source.heard_at, voices[listener])
  not voices[listener].is_listening(time) or (cries[listener] is some(cry) and cry.heard_at <= time)
}

// Gives each voice's cry if you bleat at `start`, or none for one that stays silent.
pub fn spread(voices: [Voice], start: Int) -> List<Cry?> {
  require voices.size > 0
  claim result.size == voices.size
  claim result[you] == Cry { heard_at: start, from: you }
  claim every i in 1..voices.size { result[i] is none or really_reached(voices, result, i) }
  claim every i in 0..voices.size {
    if result[i] is some(cry) { cry.heard_at >= start }
  }

  claim every i in 0..voices.size {
    every j in 0..voices.size { is_passed_on(voices, result, i, j) }
  }

  var cries: List<Cry?> = List.filled(voices.size, none)
  var has_spoken = List.filled(voices.size, false)
  cries[you] = Cry { heard_at: start, from: you }
  while next_speaker(cries, has_spoken) is some(speaker) {
    invariant cries.size == voices.size and has_spoken.size == voices.size
    invariant cries[you] == Cry { heard_at: start, from: you }
    invariant every i in 0..voices.size {
      if cries[i] is some(cry) { cry.heard_at >= start }
    }

    invariant every i in 1..voices.size {
      if cries[i] is some(cry) { really_reached(voices, cries, i) and has_spoken[cry.from] }
    }

    invariant every i in 0..voices.size {
      if has_spoken[i] { cries[i] is not none }
    }

    invariant every i in 0..voices.size {
      every j in 0..voices.size {
        if has_spoken[i] { is_passed_on(voices, cries, i, j) }
      }
    }

    // Voices speak in order of time, so nothing can reach one sooner after it has spoken.
    invariant every i in 0..voices.size {
      every j in 0..voices.size {
        if has_spoken[i] and not has_spoken[j] { is_no_later(cries[i], cries[j]) }
      }
    }

    has_spoken[speaker] = true
    call_neighbors(voices, edit cries, speaker)
  }

  cries
}

spec fn is_no_later(one: Cry?, other: Cry?) -> Bool {
  if one is some(a) and other is some(b) { a.heard_at <= b.heard_at } else { true }
}

// Of those who have heard the cry and have yet to pass it on, the one who heard it first.
fn next_speaker(cries: [Cry?], has_spoken: [Bool]) -> Size? {
  require has_spoken.size == cries.size
  claim if result is some(i) {
    i < cries.size and cries[i] is not none and not has_spoken[i]
  }

  claim every j in 0..cries.size {
    if cries[j] is not none and not has_spoken[j] {
      result is some(i) and is_no_later(cries[i], cries[j])
    }
  }

  var first: Size? = none, earliest = 0
  for i in 0..cries.size {
    invariant if first is some(f) {
      f < i and cries[f]?.heard_at == earliest and not has_spoken[f]
    }

    invariant every j in 0..i {
      if cries[j] is some(other) and not has_spoken[j] {
        first is not none and earliest <= other.heard_at
      }
    }

    cry = cries[i] else continue
    if not has_spoken[i] and (first is none or cry.heard_at < earliest) {
      first = i
      earliest = cry.heard_at
    }
  }

  first
}

fn call_neighbors(voices: [Voice], edit cries: List<Cry?>, speaker: Size) {
  require cries.size == voices.size and speaker < voices.size
  claim cries.size == voices.size
  claim if (old cries)[speaker] is some(source) {
    every i in 0..voices.size {
      cries[i] == after_call(voices, speaker, source.heard_at, i, (old cries)[i])
    }
  }

  heard_at = cries[speaker]?.heard_at else return
  for i in 0..voices.size {
    invariant cries.size == voices.size
    invariant every j in 0..i {
      cries[j] == after_call(voices, speaker, heard_at, j, (old cries)[j])
    }

    invariant every j in i..voices.size { cries[j] == (old cries)[j] }

    cries[i] = after_call(voices, speaker, heard_at, i, cries[i])
  }
}

// A listener keeps the first cry that finds it listening.
fn after_call(voices: [Voice], speaker: Size, heard_at: Int, listener: Int, known: Cry?) -> Cry? {
  if not is_in_earshot(voices[speaker], voices[listener]) { return known }
  time = arrival(voices[speaker], heard_at, voices[listener])
  if known is some(cry) and cry.heard_at <= time { return known }
  if voices[listener].is_listening(time) { Cry { heard_at: time, from: speaker } } else { known }
}

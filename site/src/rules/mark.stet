// What became of each sheep in a bleat.
import ./bleat { Bleat }
import ./cry { arrival, is_in_earshot }
import ./dog { Dog }
import ./election { Election }
import ./voice { Voice }

pub table Mark | title: Str {
  your_dog     | "For your dog"
  rival        | "For a rival"
  spoiled      | "Spoiled"
  grazing      | "Grazing"
  unreached    | "Never reached"
}

// Each voice's mark, for a bleat at this time. A building has none.
pub fn marks(election: Election, time: Int, backed: Dog) -> List<Mark?> {
  claim are_true(result, election.voices, election.bleat_at(time), backed)

  (voices, bleat) = (election.voices, election.bleat_at(time))
  List.filled_by(voices.size, i => mark_of(voices, bleat, backed, i))
}

// Each sheep has a mark, which is true of it, and none of the other four is.
pub spec fn are_true(marks: [Mark?], voices: [Voice], bleat: Bleat, backed: Dog) -> Bool {
  marks.size == voices.size and bleat.cries.size == voices.size and every i, voice in voices {
    if voice.kind is :barn | :dome {
      marks[i] is none
    } else {
      marks[i] is some(given) and every mark: Mark {
        is_true_of(mark, voices, bleat, backed, i) == (mark == given)
      }
    }
  }
}

// Each mark, in the key's words.
spec fn is_true_of(mark: Mark, voices: [Voice], bleat: Bleat, backed: Dog, sheep: Int) -> Bool {
  came = any i in 0..voices.size {
    bleat.cries[i] is not none and is_in_earshot(voices[i], voices[sheep])
  }

  match mark {
    :your_dog => any vote in bleat.votes { vote.voter == sheep and vote.dog == backed }
    :rival => any vote in bleat.votes {
      vote.voter == sheep and vote.dog is some(dog) and dog != backed
    }
    :spoiled => any vote in bleat.votes { vote.voter == sheep and vote.dog is none }
    :grazing => came and bleat.cries[sheep] is none and every i in 0..voices.size {
      if bleat.cries[i] is some(cry) and is_in_earshot(voices[i], voices[sheep]) {
        not voices[sheep].is_listening(arrival(voices[i], cry.heard_at, voices[sheep]))
      }
    }
    :unreached => not came
  }
}

fn mark_of(voices: [Voice], bleat: Bleat, backed: Dog, i: Size) -> Mark? {
  if not voices[i].is_sheep() { return none }
  vote = bleat.votes.first_where(vote => vote.voter == i) else {
    return if first_sound(voices, bleat, i) is none { Mark.unreached } else { Mark.grazing }
  }

  dog = vote.dog else return Mark.spoiled
  if dog == backed { Mark.your_dog } else { Mark.rival }
}

// When the cry or an echo first came to this sheep, whether or not it was listening.
pub fn first_sound(voices: [Voice], bleat: Bleat, sheep: Size) -> Int? {
  claim (result is none) == every i in 0..voices.size {
    bleat.cries[i] is none or not is_in_earshot(voices[i], voices[sheep])
  }

  var first: Int? = none
  for i, speaker in voices {
    cry = bleat.cries[i] else continue
    if not is_in_earshot(speaker, voices[sheep]) { continue }
    time = arrival(speaker, cry.heard_at, voices[sheep])
    first = min(time, first else time)
  }

  first
}

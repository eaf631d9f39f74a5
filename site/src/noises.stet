// What there is to hear, as a bleat goes through the flock and lands on the rock.
import ./rules/dog { Dog }
import ./rules/poll { Poll }
import ./rules/voice { pause }

// A vote's number is its place in its dog's count for this bleat.
pub type Noise = your_baa | baa(Int) | echo | vote(Int) | spoiled | stamp | bark(Dog)

// The noises that start in the next `elapsed` milliseconds. Your own baa is made as you press.
pub fn coming(poll: Poll, elapsed: Int) -> List<Noise> {
  bleat = poll.flight else return []
  (from, to) = (poll.clock, poll.clock + elapsed)
  var noises = List<Noise>()
  for i in 1..bleat.cries.size {
    cry = bleat.cries[i] else continue
    voice = poll.election.voices[i]
    if from < cry.heard_at + pause(voice.kind) <= to {
      noises.push(if voice.is_sheep() { :baa(i) } else { :echo })
    }
  }

  for vote in bleat.votes {
    if not (from < vote.lands_at <= to) { continue }
    number = bleat.votes.count(other => other.dog == vote.dog and other.lands_at <= vote.lands_at)
    noises.push(if vote.dog is none { :spoiled } else { :vote(number) })
  }

  noises
}

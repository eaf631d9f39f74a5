// The state of the game, and all that can change it.
import ./clerk { Declaration }
import ./minutes
import ./noises
import ./rules/career { Career }
import ./rules/coaching { help_for, is_the_moment }
import ./rules/dog { Dog }
import ./rules/election { Election }
import ./rules/poll { Poll }
import ./rules/verdict { Verdict }
import ./speaker

pub const declaring_time = 3000
pub const herding_time = 5000

// During the herding, `poll` is already the next one, and the phase keeps the election before it.
pub type Phase = polling | declaring(Declaration) | herding(Election)

pub type Overlay = notes | record | dissolution

pub var career = minutes.saved_career
pub var poll = next_poll(@career)
pub var backed = @career.favorite()
pub var phase = Phase.polling
pub var phase_age = 0
pub var overlay: Overlay? = none

// The record is shown when the herding that follows the last mandate is over.
var is_finale_due = false

pub live votes = @poll.votes()
pub live can_bleat = @phase is :polling and @overlay is none and @poll.can_bleat()

// Your first bleat commits you, or you could simply back whoever was winning.
pub live can_choose = @poll.breaths_spent() == 0

pub live help = help_for(@career)
pub live is_prompting = @help == :prompt and @can_bleat and is_the_moment(@poll, @backed)

pub live commentary = match @phase {
  :polling => clerk.commentary(@poll, @backed)
  :declaring(declaration) => declaration.speech
  :herding(_) => clerk.inaugurate(@poll.election, @backed)
}

pub fn bleat() {
  if not @can_bleat { return }
  @poll.bleat()
  speaker.play(:your_baa)
}

pub fn back(dog: Dog) {
  if @can_choose { @backed = dog }
}

pub fn show(overlay: Overlay) { @overlay = overlay }

pub fn resume() {
  @overlay = none
  Window.focus("bleat")
}

pub fn start_over() {
  take_up(Career {})
  minutes.save(@career)
  resume()
}

// Without this, a tab that had been left open would save its old career over a newer one.
task follow_other_tabs {
  restart on minutes.saved_career

  if minutes.saved_career != @career { take_up(minutes.saved_career) }
}

fn take_up(career: Career) {
  @career = career
  @poll = next_poll(@career)
  @backed = @career.favorite()
  @is_finale_due = false
  enter(:polling)
}

pub fn advance(elapsed: Size) {
  if @overlay is not none { return }
  for noise in noises.coming(@poll, elapsed) { speaker.play(noise) }
  @poll.advance(elapsed)
  @phase_age += elapsed
  match @phase {
    :polling => if @poll.verdict() is some(verdict) { declare(verdict) }
    :declaring(_) => if @phase_age >= declaring_time { hand_over() }
    :herding(_) => if @phase_age >= herding_time { finish_herding() }
  }
}

fn declare(verdict: Verdict) {
  was_complete = @career.is_complete()
  @career.record(verdict, @backed, @poll.breaths_spent())
  minutes.save(@career)
  @is_finale_due = @career.is_complete() and not was_complete
  speaker.play(:stamp)
  enter(:declaring(clerk.declare(verdict, @poll, @backed)))
}

fn hand_over() {
  closed = replace(edit @poll, next_poll(@career))
  if closed.verdict() == Verdict.mandate(@backed) { @backed = @career.favorite() }
  winner = closed.verdict()?.winner() else return enter(:polling)
  speaker.play(:bark(winner))
  enter(:herding(closed.election))
}

fn finish_herding() {
  enter(:polling)
  if @is_finale_due { show(:record) }
  @is_finale_due = false
}

fn enter(phase: Phase) {
  @phase = phase
  @phase_age = 0
}

fn next_poll(so_far: Career) -> Poll { Poll(Election(so_far.venue(), so_far.incumbent)) }

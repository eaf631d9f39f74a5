// The state of the game, and all that can change it.
import ./clerk { Declaration }
import ./minutes
import ./noises
import ./rules/career { Career }
import ./rules/coaching { help_for, is_the_moment }
import ./rules/dog { Dog }
import ./rules/election { Election }
import ./rules/sitting { Sitting }
import ./rules/verdict { Verdict }
import ./speaker

pub const declaring_time = 3000
pub const herding_time = 5000

// During the herding, `poll` is already the next one, and the phase keeps the election before it.
pub type Phase = polling | declaring(Declaration) | herding(Election)

pub type Overlay = notes | record | dissolution | recount

var sitting = Sitting(minutes.saved_career)
pub var phase = Phase.polling
pub var phase_age = 0
pub var overlay: Overlay? = none

// The record is shown when the herding that follows the last mandate is over.
var is_finale_due = false

pub live career = @sitting.career
pub live poll = @sitting.poll
pub live backed = @sitting.backed
pub live recounts = @sitting.recounts

// A poll that has closed is always declared, and is never left up once the stamp has gone.
tested claim (@phase is :declaring(_)) == (@sitting.poll.verdict() is not none)

pub live votes = @poll.votes()
pub live can_bleat = @phase is :polling and @overlay is none and @poll.can_bleat()
pub live can_choose = @sitting.can_choose()
pub live can_recount = @poll.flight is none and not @recounts.is_empty()

pub live help = help_for(@career)
pub live band_light = coaching.band_light(@sitting, @can_bleat)
pub live is_prompting = @help == :prompt and @can_bleat and is_the_moment(@poll, @backed)

pub live commentary = match @phase {
  :polling => with_early_or_late(clerk.commentary(@poll, @backed))
  :declaring(declaration) => with_early_or_late(declaration.speech)
  :herding(_) => clerk.inaugurate(@poll.election, @backed)
}

fn with_early_or_late(remark: Str) -> Text {
  if @poll.counted.is_empty() or @poll.flight is not none { return remark }
  miss = clerk.early_or_late(@recounts[@recounts.size - 1].timing()) else return remark
  "{remark} {miss}"
}

pub fn bleat() {
  // Each bleat sounds your own baa, once.
  claim after Sitting.bleat() returned _ { speaker.play(:your_baa) called }
  claim speaker.play.calls.size == Sitting.bleat.calls.size

  if not @can_bleat { return }
  @sitting.bleat()
  speaker.play(:your_baa)
}

pub fn back(dog: Dog) { @sitting.back(dog) }

pub fn show(overlay: Overlay) { @overlay = overlay }

pub fn open_recount() {
  if @can_recount { show(:recount) }
}

pub fn resume() {
  @overlay = none
  Window.focus("bleat")
}

pub fn start_over() {
  take_up(Career {})
  minutes.dissolve()
  resume()
}

// A tab takes up the saved career as soon as it learns that another tab has changed it.
task follow_other_tabs {
  restart on minutes.saved_career

  if minutes.saved_career != @career { take_up(minutes.saved_career) }
}

fn take_up(career: Career) {
  if @overlay == Overlay.recount { resume() }
  @sitting = Sitting(career)
  @is_finale_due = false
  enter(:polling)
}

pub fn advance(elapsed: Size) {
  if @overlay is not none { return }
  for noise in noises.coming(@poll, elapsed) { speaker.play(noise) }
  @sitting.advance(elapsed)
  @phase_age += elapsed
  match @phase {
    :polling => if @poll.verdict() is some(verdict) { declare(verdict) }
    :declaring(_) => if @phase_age >= declaring_time { hand_over() }
    :herding(_) => if @phase_age >= herding_time { finish_herding() }
  }
}

fn declare(verdict: Verdict) {
  minutes.save_result(@sitting.opening, @career)
  @is_finale_due = @career.is_complete() and not @sitting.opening.is_complete()
  speaker.play(:stamp)
  enter(:declaring(clerk.declare(verdict, @poll, @backed)))
}

fn hand_over() {
  closed = @poll
  @sitting.hand_over()
  winner = closed.verdict()?.winner() else return enter(:polling)
  speaker.play(:bark(winner))
  enter(:herding(closed.election))
}

fn finish_herding() {
  enter(:polling)
  if @is_finale_due { show(:record) }
  @is_finale_due = false
}

fn enter(phase: Phase) {
  @phase = phase
  @phase_age = 0
}

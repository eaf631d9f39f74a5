// The recount, which is a sheet of its own, laid over the whole game.
import widgets/dialog { Dialog }
import ./clerk
import ./game
import ./rules/bleat { votes_for }
import ./rules/mark { Mark, marks }
import ./rules/recount { Move, Recount, longest_move }

// The page would take Space for a bleat, so it isn't told of one that's pressed on this button.
pub view RecountButton() {
  <button
    class="demand"
    disabled={not game.can_recount}
    on.click={game.open_recount()}
    on.keydown.space={event.stop_propagation()}
  >
    "Recount"
  </button>
}

pub view RecountSheet(recounts: List<Recount>) {
  var picked = recounts.size - 1
  var move: Move = 0

  live recount = recounts[@picked]
  live marked = marks(@recount.election, @recount.moved(@move), @recount.backed)
  live status = if @move == 0 { "AS BLEATED" } else { "PROPOSED" }

  fn pick(bleat: Int) {
    @picked = bleat
    @move = 0
  }

  fn nudge(step: Int) { @move = Move.of(@move + step) else return }

  <Dialog class="recount" aria-label="The recount" on.close={game.resume()}>
    <header>
      <h2>"Recount"</h2>
      <div class="bleats" role="group" aria-label="Your bleats">
        for i in 0..recounts.size {
          <button aria-pressed={i == @picked} on.click={pick(i)}>"Bleat {i + 1}"</button>
        }
      </div>
      <button class="primary" on.click={game.resume()}>"Close"</button>
    </header>
    <div class="evidence">
      <div class="findings">
        <p class="advice">{clerk.advice(@recount.timing()) else "The baas had it."}</p>
        // At the strip's ends these are only marked as disabled, so that they keep the focus.
        <div class="moves">
          <button aria-disabled={@move == -longest_move} on.click={nudge(-1)}>"Earlier"</button>
          <h3>{@status}</h3>
          <button aria-disabled={@move == longest_move} on.click={nudge(1)}>"Later"</button>
        </div>
        <Key marked={@marked}/>
        <Returns recount={@recount} move={@move}/>
      </div>
    </div>
  </Dialog>
}

view Key(marked: List<Mark?>) {
  <ul class="key" aria-label="Key">
    for mark in Mark.all {
      <li><span>"{mark.title} "</span><b>"{marked.count(other => other == mark)}"</b></li>
    }
  </ul>
}

view Returns(recount: Recount, move: Move) {
  live votes = recount.votes(move)

  <ul class="returns" aria-label="Tallies after this bleat">
    for dog in recount.election.parade.dogs {
      <li>
        <span>
          "{dog.title} "
          if dog == recount.backed { <span role="img" aria-label="your dog">"★ "</span> }
        </span>
        <b>"{votes_for(@votes, dog)}/{recount.election.venue.quota}"</b>
      </li>
    }
  </ul>
  <p class="finding" role="status">{clerk.finding(recount, move)}</p>
}

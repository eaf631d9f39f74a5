// The strip along the bottom of the sheet: the candidates, their votes, and the one button.
import ./game
import ./keys
import ./portrait { Portrait }
import ./pressing { BleatZone }
import ./rules/bleat { votes_for }
import ./rules/dog { Dog }
import ./rules/poll { breaths }

pub view Ballot() {
  <footer>
    <div class="candidates" role="radiogroup" aria-label="The dog that you back">
      for dog in game.poll.election.parade.dogs { <Candidate dog={dog}/> }
    </div>
    <BleatZone><BleatButton/></BleatZone>
  </footer>
}

view Candidate(dog: Dog) {
  live votes = votes_for(game.votes, dog)
  live quota = game.poll.election.quota
  live is_backed = game.backed == dog

  <label class="candidate">
    <input
      type="radio"
      name="backed"
      aria-label="Back the {dog.title}"
      checked={@is_backed}
      disabled={not game.can_choose}
      on.click={pressing.ignore_if_stray(event)}
      on.change={game.back(dog)}
    />
    <Portrait dog={dog}/>
    <strong>{dog.title}</strong>
    <span class="pledge">
      if @is_backed { "★ Your dog" } else if game.can_choose { "☆ Choose" }
    </span>
    <q>{dog.platform}</q>
    <span class="tally">
      <progress aria-label="Votes for the {dog.title}" value={@votes} max={@quota}></progress>
      "{@votes}/{@quota}"
    </span>
  </label>
}

// While it can't be used it's only marked as disabled, so that it keeps the focus.
view BleatButton() {
  live left = breaths - game.poll.breaths_spent()

  <button
    id="bleat"
    class="plain"
    class.now={game.is_prompting}
    aria-label="Bleat"
    aria-describedby="breaths"
    aria-disabled={not game.can_bleat}
    on.keyup={keys.ignore_space_release(event)}
  >
    <strong>
      if game.is_prompting { "Now!" } else { "Bleat" }
    </strong>
    <span id="breaths">
      for n in 0..breaths { <i class.spent={n >= @left}></i> }
      {@left.with_noun("breath")}
    </span>
    <small>"or Space, or tap the field"</small>
  </button>
}

// The sheets that are laid over the drawing. The game waits while one is open.
import widgets/dialog { Dialog }
import widgets/shortcuts { KeyCaps }
import ./game { Overlay }
import ./minutes
import ./portrait { Portrait }
import ./pressing
import ./recounting { RecountSheet }
import ./rules/venue { Venue }

// This is the page's only Dialog, so every sheet closes in the same way, and at no cost in breaths.
pub view Dialogs() {
  overlay = game.overlay else return

  <Dialog
    key={overlay}
    class.recount={overlay == :recount}
    aria-label={name_of(overlay)}
    on.close={game.resume()}
    on.click={pressing.note_closing_click(event)}
  >
    match overlay {
      :notes => <Notes/>
      :record => <Record/>
      :dissolution => <Dissolution/>
      :recount => <RecountSheet recounts={game.recounts}/>
    }
  </Dialog>
}

table name_of(overlay: Overlay) -> Str {
  :notes       => "How to play"
  :record      => "The record"
  :dissolution => "Start over"
  :recount     => "The recount"
}

view Record() {
  live total = game.career.total_breaths()

  <h2>
    if game.career.is_complete() { "The dome is up" } else { "The record so far" }
  </h2>
  <ol class="record">
    for i, venue in Venue.all key i {
      <li>
        <span>"{venue.title} "</span>
        if game.career.mandates.get(i) is some(mandate) {
          <span>"{mandate.dog.title}, {mandate.breaths.with_noun("breath")}"</span>
          <Portrait dog={mandate.dog}/>
        } else {
          <span class="muted">"proposed"</span>
        }
      </li>
    }
  </ol>
  <p class="total">
    if game.career.is_complete() {
      "You raised a parliament on {@total} breaths, and are appointed "
      <strong>{honor(@total)}</strong> "."
    } else {
      "Finished elections have taken {@total.with_noun("breath")}."
    }
  </p>
  if game.career.is_complete() {
    <p class="terms">"Further terms: {game.career.further_terms}."</p>
  }
  <p class="best muted">
    if minutes.best is some(best) { "Your best is {best}. " }
    "It can be done in {Venue.all.size}."
  </p>
  <footer>
    <button on.click={game.show(:dissolution)}>"Start over"</button>
    <button class="primary" autofocus on.click={game.resume()}>"Keep bleating"</button>
  </footer>
}

table honor(breaths: Int) -> Str {
  0..=6   => "Bellwether of the Realm"
  7..=10  => "Keeper of the Woolsack"
  11..=18 => "Leader of the Baackbench"
  else    => "Minister for Persistence"
}

view Dissolution() {
  <h2>"Dissolve the government?"</h2>
  <p>"The flock goes back to the paddock. Your best score is kept."</p>
  <footer>
    <button autofocus on.click={game.resume()}>"Cancel"</button>
    <button class="primary" on.click={game.start_over()}>"Dissolve"</button>
  </footer>
}

view Notes() {
  <h2>"General notes"</h2>
  <ol class="notes">
    <li>
      "You are the solid white sheep. You have three breaths an election, and one can be enough."
    </li>
    <li>
      "A neighbor within the dotted circle passes your cry on if its head is up when the sound gets there. So do its neighbors. Grazers let it die."
    </li>
    <li>
      "Every sheep that cries has one vote. It goes to the dog on the rock when the sound "
      <em>"arrives"</em>
      ", so aim ahead. The track is marked in seconds."
    </li>
    <li>
      "The winner herds you into the next election. If it's the dog that you backed, and it reached the quota, the flock rises toward parliament."
    </li>
    <li>
      "After a miss, the clerk says how early or late you were. A recount is free: it shows where the cry died, and what another moment would have got."
    </li>
    <li>
      "Once the dome is up, each mandate that you win for your dog is a further term, and raises the quota by 2, up to 60."
    </li>
  </ol>
  <p class="muted">
    <KeyCaps keys="space"/>
    " bleats, and "
    <KeyCaps keys="r"/>
    " demands a recount. Before your first bleat, a dog's card or its number key backs it."
  </p>
  <footer>
    <button class="primary" autofocus on.click={game.resume()}>"Understood"</button>
  </footer>
}

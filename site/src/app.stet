// The Baas Have It: time one bleat, so that it swells through the flock and elects your sheepdog.
import icons { Icon }
import widgets/tooltips { Tooltips }
import ./ballot { Ballot }
import ./dialogs { Dialogs }
import ./field { Field }
import ./game
import ./keys { Tool }
import ./minutes
import ./pressing { GamePage }
import ./recounting { RecountButton }
import ./rules/career { Career }
import ./rules/sitting { Sitting }
import ./rules/venue { Venue }
import ./speaker

// Only the sitting records a result, and only starting over or another tab can cut one short.
claim never uses Career.record except [Sitting.advance]
claim never uses Sitting.new except [game.sitting, game.take_up]
claim never uses game.take_up except [game.start_over, game.follow_other_tabs]
claim never uses minutes.dissolve except [game.start_over]

view Page() {
  <GamePage class="dark">
    <header>
      <h1>"The Baas Have It"</h1>
      <Ladder/>
      <Tools/>
    </header>
    <Field/>
    <div class="desk">
      <p class="clerk" role="status"><span>{game.commentary}</span></p>
      <RecountButton/>
    </div>
    <Ballot/>
    <Dialogs/>
    <Tooltips/>
  </GamePage>
}

view Ladder() {
  <ol class="ladder" aria-label="The rise to parliament">
    for venue in Venue.all {
      <li
        class.carried={Int(venue) < game.career.mandates.size}
        aria-current={venue == game.poll.election.venue}
      >
        <span>{venue.title}</span>
      </li>
    }
  </ol>
}

view Tools() {
  <div class="tools">
    <RecountButton/>
    <Tool label={if speaker.is_muted { "Unmute" } else { "Mute" }} on.press={speaker.toggle()}>
      <Icon name={if speaker.is_muted { icons.volume_x } else { icons.volume_2 }}/>
    </Tool>
    <Tool label="The record" opens_dialog={true} on.press={game.show(:record)}>
      <Icon name={icons.scroll_text}/>
    </Tool>
    <Tool label="How to play" opens_dialog={true} on.press={game.show(:notes)}>
      <Icon name={icons.circle_question_mark}/>
    </Tool>
  </div>
}

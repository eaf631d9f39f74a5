// The recount, which is a sheet of its own, laid over the whole game.
import browser
import ./clerk
import ./drawing/marking { symbol }
import ./drawing/pen { fresh }
import ./drawing/plan { draw_recount }
import ./drawing/sheet { Sheet }
import ./frames { FrameClock }
import ./game
import ./keys
import ./minutes
import ./rules/bleat { votes_for }
import ./rules/mark { Mark }
import ./rules/poll { Poll }
import ./rules/recount { Move, Recount, longest_move }
import ./rules/sitting { Sitting }
import ./speaker
import ./strip { Strip }
import ./vector { xy }

pub view RecountButton() {
  <button
    class="demand"
    disabled={not game.can_recount}
    on.click={game.open_recount()}
    on.keydown.space={keys.keep_space(event)}
  >
    "Recount"
  </button>
}

pub view RecountSheet(recounts: List<Recount>) {
  // Nothing that's done here changes the game or what's saved, or makes a noise.
  claim never uses Sitting.new
  claim never uses Sitting.back
  claim never uses Sitting.bleat
  claim never uses Sitting.advance
  claim never uses Sitting.hand_over
  claim never uses minutes.save_result
  claim never uses minutes.dissolve
  claim never uses speaker.play

  var picked = recounts.size - 1
  var move: Move = 0

  // How many milliseconds before the last vote the slider is.
  var rewound = 0

  live recount = recounts[@picked]
  live marked = @recount.marks(@move)
  live replay = @recount.replay(@move)
  live length = @recount.moved(@move).last_landing() - @replay.clock
  live elapsed = @length - @rewound
  live status = if @move == 0 { "AS BLEATED" } else { "PROPOSED" }

  fn pick(bleat: Int) {
    @picked = bleat
    @move = 0
    slide_to(100)
  }

  fn nudge(step: Int) {
    @move = Move.of(@move + step) else return
    slide_to(100)
  }

  fn slide_to(percent: Int) {
    play.stop()
    @rewound = @length * (100 - percent) / 100
  }

  action play() {
    restart if running

    @rewound = @length
    var clock = await FrameClock.start(), watched = 0
    while @rewound > 0 {
      watched += await clock.next()
      @rewound = max(0, @length - watched / 2)
    }
  }

  fn draw(canvas: HTMLCanvasElement) {
    sheet = Sheet.close_up(xy(F64(canvas.client_width), F64(canvas.client_height)))
    pen = fresh(canvas, sheet.origin, sheet.scale) else return
    draw_recount(pen, sheet, @replay.after(@elapsed), @recount.backed, @marked)
  }

  fn animate(canvas: HTMLCanvasElement) {
    loop {
      _ = await Window.next_frame()
      draw(canvas)
    }
  }

  <header>
    <h2>"Recount"</h2>
    <div class="bleats" role="group" aria-label="Your bleats">
      for i in 0..recounts.size {
        <button aria-pressed={i == @picked} on.click={pick(i)}>"Bleat {i + 1}"</button>
      }
    </div>
    <button class="primary" on.click={game.resume()}>"Close"</button>
  </header>
  <div class="evidence">
    <figure>
      <canvas
        id="exhibit"
        role="img"
        aria-label={clerk.describe(@recount.election)}
        on.mount={await animate(element)}
      ></canvas>
      <figcaption>{@status}</figcaption>
    </figure>
    <div class="replay">
      seconds = clerk.in_seconds(@elapsed / 100)
      <button autofocus on.click={play()}>"Play"</button>
      <input
        type="range"
        aria-label="Time since the bleat"
        aria-valuetext={seconds}
        min="0"
        max="100"
        value={100 * @elapsed / @length}
        on.input={slide_to(value)}
      />
      <span>{seconds}</span>
    </div>
    <div class="findings">
      <p class="early-or-late">{clerk.early_or_late(@recount.timing()) else "The baas had it."}</p>
      <Strip recount={@recount} shown={@move}/>
      // At the strip's ends these are only marked as disabled, so that they keep the focus.
      <div class="moves">
        <button aria-disabled={@move == -longest_move} on.click={nudge(-1)}>"Earlier"</button>
        <h3>{@status}</h3>
        <button aria-disabled={@move == longest_move} on.click={nudge(1)}>"Later"</button>
      </div>
      <Key marked={@marked}/>
      <Returns recount={@recount} move={@move}/>
    </div>
  </div>
}

view Key(marked: List<Mark?>) {
  <ul class="key" aria-label="Key">
    for mark in Mark.all {
      <li>
        <svg viewBox="-14 -14 28 28" aria-hidden="true">
          <path class.solid={symbol(mark).is_solid} d={symbol(mark).outline}/>
        </svg>
        <span>"{mark.title} "</span>
        <b>"{marked.count(other => other == mark)}"</b>
      </li>
    }
  </ul>
}

view Returns(recount: Recount, move: Move) {
  live votes = recount.votes(move)

  <ul class="returns" aria-label="Tallies after this bleat">
    for dog in recount.election.parade.dogs {
      <li>
        <span>
          "{dog.title} "
          if dog == recount.backed { <span role="img" aria-label="your dog">"★ "</span> }
        </span>
        <b>"{votes_for(@votes, dog)}/{recount.election.quota}"</b>
      </li>
    }
  </ul>
  <p class="finding" role="status">{clerk.finding(recount, move)}</p>
}

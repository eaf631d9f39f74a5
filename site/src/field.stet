// The canvas, and the loop that keeps the game and its drawing moving.
import browser
import ./clerk
import ./drawing/pen { fresh }
import ./drawing/plan { draw_help, draw_herding, draw_poll, draw_stamp }
import ./drawing/sheet { Sheet }
import ./frames { FrameClock }
import ./game
import ./pressing { BleatZone }
import ./vector { xy }

pub view Field() {
  <BleatZone>
    <div class="stage">
      <canvas
        id="field"
        role="img"
        aria-label={clerk.describe(game.poll.election)}
        on.mount={await animate(element)}
      ></canvas>
    </div>
  </BleatZone>
}

fn animate(canvas: HTMLCanvasElement) {
  var clock = await FrameClock.start()
  loop {
    // A recount covers the field, and has a drawing of its own.
    if game.overlay is not some(:recount) { draw(canvas) }
    game.advance(await clock.next())
  }
}

fn draw(canvas: HTMLCanvasElement) {
  sheet = Sheet(xy(F64(canvas.client_width), F64(canvas.client_height)))
  pen = fresh(canvas, sheet.origin, sheet.scale) else return
  match game.phase {
    :polling => {
      if game.help != :unaided {
        draw_help(pen, sheet, game.poll.election, game.backed, game.band_light, game.is_prompting)
      }

      draw_poll(pen, sheet, game.poll, game.backed)
    }
    :declaring(result) => {
      draw_poll(pen, sheet, game.poll, game.backed)
      draw_stamp(pen, result.heading, result.small_print, game.phase_age)
    }
    :herding(before) => {
      progress = F64(game.phase_age) / F64(game.herding_time)
      draw_herding(pen, sheet, game.poll, game.backed, before, progress)
    }
  }
}

// The whole drawing, from the back to the front.
import ../rules/cry { you }
import ../rules/dog { Dog }
import ../rules/election { Election }
import ../rules/poll { Poll }
import ../vector { xy }
import ./arcs { draw_construction, draw_sound }
import ./buildings { draw_capitol, draw_echoes }
import ./flock { draw_detail, draw_flock }
import ./hustings { draw_parade, draw_rock, draw_track }
import ./pen { Pen }
import ./sheet { Sheet }

pub fn draw_poll(pen: Pen, sheet: Sheet, poll: Poll, backed: Dog) {
  draw_site(pen, sheet, poll)
  draw_delay(pen, sheet, poll.election)
  draw_construction(pen, sheet, poll)
  draw_flock(pen, sheet, poll)
  pen.at(sheet.rock(), scale: sheet.rock_scale(), () => {
    draw_parade(pen, poll.election.parade, poll.clock, backed)
  })

  draw_sound(pen, sheet, poll)
}

fn draw_site(pen: Pen, sheet: Sheet, poll: Poll) {
  if not sheet.is_tall { draw_detail(pen, poll) }
  draw_echoes(pen, sheet, poll)
  pen.at(sheet.rock(), scale: sheet.rock_scale(), () => {
    draw_capitol(pen, poll.election.venue)
    draw_rock(pen)
    draw_track(pen, poll.election.parade)
  })
}

// The distance from you to the rock is dimensioned in seconds.
fn draw_delay(pen: Pen, sheet: Sheet, election: Election) {
  (yours, rock) = (sheet.place(election.voices[you].place), sheet.rock())
  (from, to) = if sheet.is_tall {
    (xy(328.0, yours.y), xy(328.0, rock.y))
  } else {
    (xy(yours.x, 312.0), xy(rock.x, 312.0))
  }

  pen.ink(0.25, width: 0.8)
  pen.dashed([16.0, 4.0, 2.0, 4.0], () => {
    pen.line([yours, from])
    pen.line([rock.toward(to, 0.3), to])
  })

  pen.ink(0.9, width: 0.9)
  pen.dimension(from, to, "{election.delay_in_seconds()} AS THE BAA FLIES", size: 14.0)
}

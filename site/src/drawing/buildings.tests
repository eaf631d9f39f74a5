import ../rules/dog { Dog }
import ../rules/election { Election }
import ./flock { sheep_scale }

fn is_clear(sign: Sign, center: Vector, width: F64, height: F64) -> Bool {
  apart = center - sign.center
  2.0 * apart.x.abs() > sign.width + width or 2.0 * apart.y.abs() > sign.size + height
}

test "the dome's sign is on the canvas, and clear of the sheep and the labels around them" {
  election = Election(:parliament, Dog.all.get(each(0..=Dog.all.size)))
  scale = sheep_scale(election)

  // These are canvases on a desk, on a tablet and on phones, either way up.
  for canvas in [
    xy(1256.0, 567.0), xy(820.0, 400.0), xy(844.0, 264.0), xy(667.0, 194.0), xy(768.0, 850.0),
    xy(390.0, 568.0), xy(320.0, 330.0),
  ] {
    sheet = Sheet(canvas)
    least_text = 8.5 / sheet.scale
    sign = dome_sign(sheet, election.incumbent == Dog.old_dog, least_text)
    corner = sheet.origin + (sign.center + xy(sign.width, sign.size) / 2.0) * sheet.scale
    expect corner.x <= canvas.x and corner.y <= canvas.y

    flock = election.voices[..election.venue.sheep].map(sheep => sheet.place(sheep.place))
    expect flock.all(sheep => is_clear(sign, sheep, 68.0 * scale, 44.0 * scale))

    size = max(10.0, least_text)
    for barn in election.voices.filter(voice => voice.kind == :barn) {
      expect is_clear(
        sign,
        sheet.place(barn.place) + xy(0.0, 36.0),
        width_of("ECHO BARN", size),
        size,
      )
    }

    side = flock.max_by(sheep => sheep.x) else panic("there are no sheep")
    expect is_clear(sign, side + xy(38.0 * scale + size, 0.0), size, width_of("610 UNSHORN", size))
  }
}
